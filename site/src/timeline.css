.timeline { display: grid; gap: 0.6rem; margin: 0 }
figcaption { display: flex; flex-wrap: wrap; align-items: center; gap: 0.1rem 1rem; color: inherit }
h2 { margin: 0 auto 0 0; font-size: 1.3rem; font-style: italic }
.key { display: inline-flex; align-items: center; gap: 0.3rem; font-size: 0.875rem; color: var(--muted-foreground) }

.lanes { display: grid; grid-template-columns: fit-content(28%) minmax(0, 1fr); column-gap: 0.75rem; align-items: center; font-size: 0.925rem }
.name { overflow: hidden; text-overflow: ellipsis; white-space: nowrap }
.lane { width: 100%; height: 1.75rem; overflow: visible; border-bottom: 1px solid var(--rule-line) }
.day { font-size: 0.85rem; fill: var(--muted-foreground) }
.midnight { stroke: var(--border) }
.now { stroke: var(--pen); stroke-width: 2 }
.forecast { fill: #f6dcae; stroke: #b0702a; stroke-dasharray: 3 2 }
.shut { fill: #9db7d4; stroke: var(--pen) }
.pickup { fill: var(--card); stroke: var(--foreground); stroke-width: 1.5 }
.late { fill: var(--destructive); stroke: var(--card) }
