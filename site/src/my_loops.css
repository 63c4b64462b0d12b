.loops { display: grid; grid-template-columns: repeat(auto-fill, minmax(19rem, 1fr)); gap: 1rem }
.loop { display: grid; align-content: start; gap: 0.5rem; padding: 0.9rem; color: inherit; text-decoration: none }
.loop > * { margin: 0 }
.loop h3 { font-size: 1.0625rem }
.loop:hover { border-color: var(--primary) }
.loop .row { --gap: 0.35rem }
.picture { display: grid; overflow: hidden; border: 1px solid var(--border); border-radius: 7px }
.ended .picture { opacity: 0.35; filter: grayscale(1) }
.steps { display: grid; grid-template-columns: repeat(4, 1fr); gap: 3px }
.steps span { height: 6px; border-radius: 3px; background: var(--border) }
.steps .step-approved, .steps .step-done, .steps .step-never_approved { background: var(--stage) }
