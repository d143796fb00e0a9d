.entry-form { display: grid; gap: 1.5rem; align-items: start; max-width: none }
.entry-form > :global(.form-error) { grid-column: -2 }
fieldset { display: grid; gap: 0.4rem }
fieldset small { display: inline; white-space: nowrap }

@media (min-width: 55rem) {
  .entry-form { grid-template-columns: 25rem minmax(0, 1fr) }
}
