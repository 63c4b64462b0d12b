.board { display: grid; grid-template-columns: repeat(5, minmax(0, 1fr)); gap: 0.75rem }
.lane { display: grid; align-content: start; gap: 0.5rem; min-height: 18rem; padding: 0.6rem; border-radius: var(--radius); background: var(--muted) }
.lane h2 { display: flex; align-items: center; gap: 0.6rem; min-height: 2.25rem; margin: 0; padding-inline: 0.2rem; font-size: 0.9375rem }
.thumbnail { display: grid; flex: none; width: 3.6rem }
.nothing { padding: 0.5rem 0.2rem }
.ticket { display: grid; justify-items: start; gap: 0.35rem; padding: 0.75rem; border-radius: 10px; color: inherit; text-decoration: none }
.ticket :global(.badge) { white-space: normal }
.ticket:hover { border-color: var(--primary) }

@media (max-width: 56rem) {
  .board { grid-template-columns: minmax(0, 1fr) }
  .lane { min-height: 0 }
  .nothing { display: none }
}
