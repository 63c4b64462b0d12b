.swaps, .fates { display: grid; gap: 0.35rem; margin: 0; padding: 0; list-style: none }
.swaps li { margin: 0 }
.wish { display: grid }
.fates { grid-template-columns: repeat(4, minmax(0, 1fr)) }
.fates li { display: grid; justify-items: center; align-content: start; gap: 0.1rem; margin: 0; padding: 0.55rem 0.1rem; border: 1px solid transparent; border-radius: 8px; font-size: 0.8125rem; text-align: center }
.fates small { color: inherit; font-size: 0.75rem }
.fates .fate-kept { background: light-dark(#e3f5e8, #17301f); color: light-dark(#1c6335, #8fe0a8) }
.fates .fate-reopens { border-color: currentColor; background: light-dark(#fde8e6, #3d1a1a); color: light-dark(#a92a20, #ffaaa1) }
.fates .fate-not_done { border: 1px dashed var(--border); color: var(--muted-foreground) }

@media (max-width: 26rem) {
  .fates { grid-template-columns: repeat(2, minmax(0, 1fr)) }
}
