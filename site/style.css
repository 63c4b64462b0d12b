@import "stet/look";

@palette { color: #6d3fd8; gray: warm }

:root { --radius: 12px; --font-heading: ui-rounded, "Nunito", "Varela Round", var(--font-sans) }

/* Each stage has the color of the pencil that it's drawn with. */
.stage-sketch { --stage: #4a9fd8 }
.stage-motion { --stage: #e0566b }
.stage-lines { --stage: light-dark(#2a2438, #d9d2e8) }
.stage-color { --stage: #f59f2c }

.me { display: flex; align-items: center; gap: 0.5rem; color: inherit; text-decoration: none }

/* Labels on the left, and amounts on the right. */
.receipt { display: grid; gap: 0.5rem; margin: 0 }
.receipt > div { display: flex; align-items: baseline; justify-content: space-between; gap: 1rem }
.receipt dt { color: inherit; font-size: inherit; font-weight: inherit; overflow-wrap: anywhere }
.receipt dd { margin: 0; font-variant-numeric: tabular-nums; white-space: nowrap }

.sign-in { width: 100%; max-width: 24rem; margin-inline: auto }
.signed-out { visibility: hidden }
.sign-in-again { width: 26rem; border: 0; background: none; box-shadow: none }
.sign-in-again[open] { display: grid; gap: 1rem }
.sign-in-again > .row { order: -1 }
.sign-in-again::backdrop { background: var(--background) }
fieldset[name=code] { display: contents }
