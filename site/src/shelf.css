figure { margin: 0; display: grid; gap: 0.35rem }
figcaption { display: flex; flex-wrap: wrap; justify-content: space-between; gap: 0 1rem; font-size: 0.875rem; color: var(--muted-foreground) }
.fullness { color: var(--foreground); font-weight: 600 }

.shelf {
  --place: 2rem;
  --between: 0.3rem;
  display: flex;
  flex-wrap: wrap;
  gap: var(--between);
  padding: 0.6rem;
  border-radius: 0.6rem 0.6rem 0.2rem 0.2rem;
  border-bottom: 4px solid #a98a5e;
  background: linear-gradient(#3b2a1e, #553522);
}

.glass, .free { --places: 1; height: var(--place); width: calc(var(--places) * (var(--place) + var(--between)) - var(--between)); border-radius: 1rem }
.medium-piece { --places: 2 }
.large-piece { --places: 4 }
.free { border: 1px dashed #a98a5e }
.glass { display: grid; place-items: center; font-size: 0.85rem; color: #1d1710; background-image: linear-gradient(160deg, #fff9, transparent 55%); print-color-adjust: exact }
.thickest { font-weight: 700; outline: 2px solid #ffc861; outline-offset: 1px; box-shadow: 0 0 0.7rem #ffb02e }
