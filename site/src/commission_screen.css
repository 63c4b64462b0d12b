/* The history comes last on a phone, and under the next step on a wide screen. */
.commission { margin-top: 1.5rem }

@media (width > 56rem) {
  .commission { grid-template-rows: auto 1fr }
  .commission > aside { grid-area: 1 / 2 / span 2 }
}
