.why { display: block; margin-top: 0.25rem }
