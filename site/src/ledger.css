.ledger {
  --margin-width: 6rem;
  margin: 0;
  padding: 0.75rem 0 2.75rem;
  list-style: none;
  border: 1px solid var(--border);
  border-radius: 2px 6px 6px 2px;
  box-shadow: 0 1px 2px #5a431f22, 3px 3px 0 -1px var(--card), 3px 3px 0 0 var(--border);
  background:
    linear-gradient(to right, transparent var(--margin-width), var(--margin-line) 0 calc(var(--margin-width) + 1px), transparent 0 calc(var(--margin-width) + 3px), var(--margin-line) 0 calc(var(--margin-width) + 4px), transparent 0),
    var(--card);
}

li { display: grid; grid-template-columns: var(--margin-width) minmax(0, 1fr); align-items: baseline; margin: 0; padding-block: 0.5rem; border-bottom: 1px solid var(--rule-line) }
.margin { padding-right: 0.75rem; text-align: right; font-size: 0.875rem; color: var(--muted-foreground); white-space: nowrap }
.writing { display: flex; flex-wrap: wrap; align-items: baseline; gap: 0.25rem 0.5rem; padding-inline: 1.1rem 0.75rem; overflow-wrap: anywhere }
.words { flex: 1 1 16rem; max-width: none; line-height: 1.35 }
.pen { font-size: 1.15rem; font-style: italic; color: var(--pen) }
.margin small { display: block }
.details { display: block; font-size: 0.925rem; color: var(--muted-foreground) }
.note { display: block; font-size: 0.875rem; font-style: italic; color: #9c2317 }
del { text-decoration: line-through 1px #b3281b; color: inherit; background: none }
del .pen { color: #59637d }

@media (max-width: 40rem) {
  .ledger { --margin-width: 4.4rem }
  .margin { padding-right: 0.4rem; font-size: 0.8rem }
  .writing { padding-inline: 0.8rem 0.5rem }
}
