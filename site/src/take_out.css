.reason-form { flex-basis: 100%; display: grid; gap: 0.5rem; padding-block: 0.25rem }
