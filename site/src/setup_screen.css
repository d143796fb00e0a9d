.oven-form { display: grid; grid-template-columns: repeat(auto-fit, minmax(9rem, 1fr)); align-items: end; max-width: none }
.oven-form :global(.form-error) { grid-column: 1 / -1 }
.in-service { padding-block: 0.3rem }
