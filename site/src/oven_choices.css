.choices { display: grid; gap: 0.6rem; margin: 0; padding: 0; border: 0 }
.choices legend { margin-bottom: 0.5rem; font-size: 1.3rem; font-style: italic; font-weight: 600 }
.choice { position: relative; display: grid; gap: 0.25rem; padding: 0.7rem 0.9rem; border: 1px solid var(--border); border-radius: 6px; background: var(--card) }
.choice:has(:checked) { border-color: var(--pen); box-shadow: 0 0 0 1px var(--pen) }
.choice.closed { background: none; color: var(--muted-foreground) }
.choice label { display: flex; flex-wrap: wrap; align-items: center; gap: 0.1rem 0.55rem; font-size: 1.1rem }
.choice label small { margin: 0 0 0 auto; font-size: 0.875rem }

/* The whole card chooses its oven, for a hand that's in a hurry. */
.choice label::after { content: ""; position: absolute; inset: 0 }
.choice input { position: relative; z-index: 1 }

.outlook { display: grid; gap: 0.4rem; padding-left: 1.6rem; font-size: 0.925rem }
.suggestion { max-width: none; margin: 0; display: flex; flex-wrap: wrap; align-items: center; gap: 0.5rem; padding: 0.6rem 0.75rem; border-left: 3px solid var(--success); background: #e6edd2 }
.suggestion span { flex: 1 1 14rem }
