input[type=date] { width: auto }
.oven-link { font-size: 0.925rem }
