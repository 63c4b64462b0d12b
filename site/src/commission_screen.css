/* On a phone, the decisions come first and the history last. On a wide screen, the film is on top,
   and the history is under the decisions. */
.commission { margin-top: 1.5rem }
.progress { margin: 0 }

@media (width <= 56rem) {
  .decisions { order: -1 }
}

@media (width > 56rem) {
  .commission { grid-template-rows: auto auto 1fr }
  .progress { grid-column: 1 / -1 }
  .commission > aside { grid-area: 2 / 2 / span 2 }
}
