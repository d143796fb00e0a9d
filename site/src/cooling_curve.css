svg { width: 100%; height: auto; border-bottom: 1px solid var(--input) }
.heat { fill: #e9853433 }
.curve { fill: none; stroke: var(--primary); stroke-width: 2; stroke-linejoin: round }
.step { stroke: var(--input); stroke-width: 0.6; stroke-dasharray: 2 3 }
.now { stroke: var(--pen); stroke-width: 2 }
.steps { margin: 0; padding-left: 1.25rem; font-size: 0.925rem }
.steps li { margin: 0 }
