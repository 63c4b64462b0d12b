/* The strip is dark and its pictures are on paper, in both light and dark mode. */
.film {
  --holes: repeating-linear-gradient(90deg, transparent 0 10px, #f6f1e7 10px 22px, transparent 22px 28px);
  display: grid;
  grid-template-columns: repeat(4, minmax(0, 1fr));
  gap: 1rem;
  padding: 1.9rem 1rem;
  border-radius: var(--radius);
  background: var(--holes) 0 9px / 100% 8px no-repeat, var(--holes) 0 calc(100% - 9px) / 100% 8px no-repeat, #2a2438;
  color: #f6f1e7;
  list-style: none;
}

.frame { display: flex; flex-direction: column; gap: 0.1rem; margin: 0 }
.frame strong { margin-top: 0.4rem; font-family: var(--font-heading) }
.frame :global(.caption) { display: flex; align-items: center; gap: 0.3em; color: #cfc6e0; font-size: 0.875rem }

.compact .art { max-height: 7rem }
.frame.is-waiting .art { opacity: 0.18 }
.frame.is-drawing .art { opacity: 0.6; outline: 2px dashed #c4b0ff; outline-offset: 3px }
.frame.is-done .art { outline: 3px solid #ffc857; outline-offset: 2px }
.frame.is-done :global(.caption) { color: #ffc857 }
.frame.is-approved :global(.caption) { color: #8fe0a8 }

.art { width: 100%; height: auto; border-radius: 6px; background: #fffdf7; fill: none; stroke-linecap: round; stroke-linejoin: round }
.art-sketch { stroke: #4a9fd8; stroke-width: 1.2 }
.art-motion { stroke: #e0566b; stroke-width: 2 }
.art-motion .fur { fill: #fffdf7 }
.arc { stroke-dasharray: 1 5; stroke-width: 1.5 }
.art-lines, .art-color { stroke: #2a2438; stroke-width: 2.6 }
.art-color { background: #cdeafe }
.art-color .fur { fill: #ffb457 }
.sun { fill: #ffe27a; stroke: none }
.grass { fill: #8fd6a0; stroke: none }

@media (prefers-reduced-motion: no-preference) {
  .frame:hover .hop { transform-origin: 80px 85px; animation: hop 0.8s steps(4) infinite }
}

@keyframes hop {
  0%, 100% { transform: scale(1.1, 0.88) }
  50% { transform: translateY(-16px) scale(0.96, 1.04) }
}

.stage-tag { display: inline-flex; align-items: center; gap: 0.4em; color: var(--muted-foreground); font-size: 0.8125rem; font-weight: 500; white-space: nowrap }
.stage-tag::before { content: ""; width: 0.65em; height: 0.65em; border-radius: 2px; background: var(--stage) }

@media (max-width: 40rem) {
  .film { grid-template-columns: repeat(2, minmax(0, 1fr)) }
}
