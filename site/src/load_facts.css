.stamp { display: inline-block; padding: 0.1rem 0.55rem; border: 2px solid; border-radius: 3px; font: 700 0.72rem/1.5 ui-monospace, "Liberation Mono", monospace; letter-spacing: 0.1em; text-transform: uppercase; white-space: nowrap; rotate: -2deg }
.stamp-loading { color: var(--primary-text) }
.stamp-cooling { color: var(--pen) }
.stamp-cooled, .stamp-on_rack { color: var(--success) }
.stamp-opened, .stamp-collected, .stamp-out_of_service { color: var(--muted-foreground) }
.stamp-taken_out, .stamp-cracked { color: #9c2317 }
.headline { font-size: 1.45rem; line-height: 1.25 }
.basis { font-size: 0.925rem }
.setter { overflow-wrap: anywhere }
