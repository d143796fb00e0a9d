.later-notes { flex-basis: 100%; display: grid; gap: 0.15rem; padding-left: 0.6rem; border-left: 2px solid var(--rule-line) }
.day-note { flex: 1 1 16rem }
p { max-width: none; line-height: 1.35 }
.news, .piece { font-style: italic; color: var(--pen) }
small { white-space: normal; color: var(--muted-foreground) }
