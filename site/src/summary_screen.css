.ovens { margin-bottom: 1.25rem; display: grid; grid-template-columns: repeat(auto-fill, minmax(min(26rem, 100%), 1fr)); gap: 1.25rem }
.oven { display: flex; flex-direction: column; gap: 0.8rem }
.oven > :global(*) { margin-block: 0 }
.oven > header { display: flex; flex-wrap: wrap; align-items: baseline; gap: 0.25rem 0.6rem; padding-bottom: 0.5rem; border-bottom: 1px solid var(--margin-line) }
.oven h2 { font-size: 1.3rem; font-style: italic; overflow-wrap: anywhere }
.oven .end { display: flex; align-self: center }
.oven h2 a { color: inherit; text-decoration: none }
.oven > footer { margin-top: auto; padding-top: 0.25rem }
.oven > footer > :first-child { margin-right: auto }

@media (max-width: 30rem) {
  .oven > footer > :first-child { flex-basis: 100% }
}
