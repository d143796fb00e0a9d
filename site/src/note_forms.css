.note-buttons { flex-basis: 100%; display: flex; flex-wrap: wrap; gap: 0.35rem }
h2 { overflow-wrap: anywhere }
