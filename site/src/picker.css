.picker { display: block; margin: 0; padding: 0; border: 0 }
legend { display: flex; flex-wrap: wrap; align-items: baseline; gap: 0.25rem 0.75rem; margin-bottom: 0.5rem; padding: 0; font-weight: 600 }
.tiles { display: grid; grid-template-columns: repeat(auto-fill, minmax(min(45%, 12rem), 1fr)); gap: 0.5rem }
.tile { display: flex; align-items: center; gap: 0.6rem; padding: 0.6rem 0.75rem; border: 1px solid var(--border); border-radius: var(--radius); background: var(--card); cursor: pointer }
.tile:hover { border-color: var(--primary) }
.tile:has(:checked) { border-color: var(--primary); background: color-mix(in oklab, var(--primary) 8%, var(--card)); box-shadow: 0 0 0 1px var(--primary) }
.tile small { display: block; color: var(--muted-foreground) }
