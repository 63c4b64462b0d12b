.compose { display: grid; grid-template-columns: 1fr auto; align-items: start; gap: 0.5rem; max-width: none }
.compose textarea { width: 100%; min-height: 0 }
.timeline { display: grid; gap: 0.9rem; margin: 0; padding: 0; list-style: none }
.timeline li { display: grid; grid-template-columns: auto minmax(0, 1fr) auto; align-items: start; gap: 0.75rem; margin: 0 }
.stamp { display: grid; justify-items: end; gap: 0.1rem; padding-top: 0.2rem; white-space: nowrap }
.dot { display: grid; place-items: center; width: 1.75rem; height: 1.75rem; border-radius: 50%; background: var(--muted); color: var(--muted-foreground) }
.what { padding-top: 0.2rem }
.note { width: fit-content; margin-block: 0.3rem; padding: 0.45rem 0.75rem; border-radius: 4px var(--radius) var(--radius); background: color-mix(in oklab, var(--primary) 9%, var(--card)) }
