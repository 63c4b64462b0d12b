@import "stet/look";

@palette { color: #6d3fd8; gray: warm }

:root { --radius: 12px; --font-heading: ui-rounded, "Nunito", "Varela Round", var(--font-sans) }

/* People can type a word of any length, so any word may break. The ledger scrolls in its own box. */
body { overflow-wrap: anywhere }
table { overflow-wrap: normal }

/* Each stage has the color of the pencil that it's drawn with. */
.stage-sketch { --stage: #4a9fd8 }
.stage-motion { --stage: #e0566b }
.stage-lines { --stage: light-dark(#2a2438, #d9d2e8) }
.stage-color { --stage: #f59f2c }

.me { display: flex; align-items: center; gap: 0.5rem; color: inherit; text-decoration: none }
.me .wide-only { max-width: 10rem; overflow: hidden; text-overflow: ellipsis; white-space: nowrap }

.with-aside { display: grid; grid-template-columns: minmax(0, 1fr) 25rem; align-items: start; gap: 1.5rem; max-width: none }
.stats { margin-bottom: 1.75rem }
.columns > form { align-content: start }
.roomy { --gap: 1.5rem }
.sticky { position: sticky; top: 5rem }
.waiting-change { border: 2px solid var(--primary) }
.badge.hint { max-width: 100%; white-space: normal }
.written { white-space: pre-wrap }
.outside { display: inline-flex; align-items: center; gap: 0.4em }

@media (max-width: 56rem) {
  .with-aside { grid-template-columns: minmax(0, 1fr) }
}

/* Labels on the left, and amounts on the right. */
.receipt { display: grid; gap: 0.5rem; margin: 0 }
.receipt > div { display: flex; align-items: baseline; justify-content: space-between; gap: 1rem }
.receipt dt { color: inherit; font-size: inherit; font-weight: inherit }
.receipt dd { margin: 0; font-variant-numeric: tabular-nums; white-space: nowrap }
.receipt .total { padding-top: 0.5rem; border-top: 1px solid var(--border); font-size: 1.125rem; font-weight: 700 }
.receipt .redo { color: light-dark(#a92a20, #ffaaa1) }
.picks dt { display: flex; flex-wrap: wrap; align-items: baseline; gap: 0 0.6rem }
.picks dd { font-weight: 600; text-align: end; white-space: normal }

.sign-in { width: 100%; max-width: 24rem; margin-inline: auto }
.signed-out { visibility: hidden }
.sign-in-again { width: 26rem; border: 0; background: none; box-shadow: none }
.sign-in-again[open] { display: grid; gap: 1rem }
.sign-in-again > .row { order: -1 }
.sign-in-again::backdrop { background: var(--background) }
fieldset[name=code] { display: contents }
