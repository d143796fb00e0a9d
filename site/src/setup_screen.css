.oven-form { display: flex; flex-flow: row wrap; align-items: end; max-width: none }
.oven-form > :global(div) { flex: 1 1 8rem; min-width: 0 }
.oven-form > button { align-self: end }
.oven-form :global(.form-error) { flex-basis: 100% }
.in-service { padding-block: 0.3rem }
