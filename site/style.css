@import "stet/look";

/* The build works out the page's colors from this one, which is the glow of a glory hole. */
@palette { color: #a8431c; gray: warm }

/* Cream paper, brown ink and a red margin. A daybook has no dark mode, so index.html asks for light. */
html.light {
  --background: #f3ead3;
  --sidebar: #ece0c3;
  --card: #fdf8ea;
  --popover: #fdf8ea;
  --muted: #f5edd8;
  --secondary: #eadcba;
  --accent: #e4d5b0;
  --border: #dccda8;
  --foreground: #2e2418;
  --muted-foreground: #66573f;
  --primary-text: #8f3511;
  --success-mark: #2f7d46;
  --input: #8a7a5c;
  --rule-line: #d5dbd6;
  --margin-line: #dfa090;
  --pen: #23386b;
  --radius: 4px;
  --font-size: 16px;
  --font-sans: "Iowan Old Style", "Palatino Linotype", Palatino, Charter, Georgia, "Liberation Serif", serif;
  --font-heading: var(--font-sans);
}

h1 { font-size: 2rem; font-weight: 600; letter-spacing: 0 }
:is(.card, .ledger, .choices, .caution) p { margin-block: 0 }
.card { background: var(--card); box-shadow: 0 1px 2px #5a431f22 }
.shell > header { background: var(--sidebar); border-bottom: 3px double #b9a678 }
.brand { white-space: nowrap; font-size: 1.15rem; font-style: italic }
.account-link { display: flex; align-items: center; gap: 0.5rem; color: inherit; text-decoration: none }

/* On a phone it goes on the corner of the link's icon. */
.to-ring { min-width: 1.25rem; padding-inline: 0.3rem; border-radius: 1rem; background: #9c2317; color: #fff; font-size: 0.8rem; font-weight: 700; line-height: 1.25rem; text-align: center }

@media (max-width: 47.99rem) {
  .shell > header nav a { position: relative }
  .to-ring { position: absolute; top: 0.1rem; left: calc(50% + 0.35rem) }
}

/* A technician's seven links only fit beside the title on a tablet without their icons. */
@media (min-width: 48rem) and (max-width: 78rem) {
  .shell > header nav svg, .account-link .wide-only { display: none }
}

@media (max-width: 22rem), (min-width: 48rem) and (max-width: 60rem) {
  .brand span { display: none }
}

.empty { gap: 0.75rem }
.short-form { max-width: 28rem }

.cover { min-height: 85dvh; align-content: center; justify-content: center }
.sign-in { width: 100%; max-width: 26rem; margin-inline: auto; padding: 2rem; outline: 3px double #b9a678; outline-offset: -0.6rem }
.sign-in hgroup { text-align: center }
.sign-in h1 { font-style: italic }
.signed-out { visibility: hidden }
.sign-in-again { width: 28rem; border: 0; background: none; box-shadow: none }
.sign-in-again[open] { display: grid; gap: 1rem }
.sign-in-again > .row { order: -1 }
.sign-in-again::backdrop { background: var(--background) }
fieldset[name=code] { display: contents }

.paper-table { --row-background: var(--card) }
.paper-table .wrap { min-width: 7rem; overflow-wrap: anywhere }
.paper-table .total { font-weight: 700 }

/* A question may list pickups, one to a line. A long list scrolls, and leaves the cycle in view. */
dialog.confirm p { white-space: pre-line; overflow-wrap: anywhere; max-height: 55dvh; overflow-y: auto }

.sentence::first-letter { text-transform: uppercase }

/* A warning in the margin's red, as for a pickup that will be late. */
.caution { max-width: none; padding: 0.5rem 0.75rem; border-left: 3px solid var(--destructive); background: #f9e4d6; font-size: 0.925rem; overflow-wrap: anywhere }
.caution > p:first-child { display: flex; align-items: center; gap: 0.4rem; font-weight: 700; color: #9c2317 }
.caution ul { margin: 0.15rem 0 0; padding-left: 1.4rem; list-style: disc }
.caution li { margin: 0 }
.paper-table .badge { margin-left: 0.25rem }
