.promised { display: block; font-weight: 600 }
.mark { margin-block: 0.15rem }
.mark .badge { margin-left: 0 }
.mark small { white-space: normal; font-weight: 400 }
