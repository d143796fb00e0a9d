.spread { display: grid; gap: 1.5rem; align-items: start }
.title { --gap: 0.9rem; margin-right: auto }
h1 { overflow-wrap: anywhere }

@media (min-width: 60rem) {
  .spread { grid-template-columns: minmax(0, 1fr) 23rem }
}
