.shop { max-width: none }
.fields { display: grid; grid-template-columns: repeat(auto-fit, minmax(8rem, 1fr)); align-items: start; gap: 1rem }
.options { display: grid; grid-template-columns: repeat(auto-fill, minmax(min(100%, 28rem), 1fr)); gap: 1rem }
.option { --gap: 0.6rem; align-content: start }
.choice { display: grid; grid-template-columns: 1fr 6.5rem 6.5rem 2rem; align-items: center; gap: 0.5rem }
.choice input { width: 100%; min-width: 0 }
hgroup { margin-top: 1rem }
footer { position: sticky; bottom: 0; padding-block: 0.75rem; background: var(--background) }

@media (max-width: 40rem) {
  .choice { grid-template-columns: 1fr 6.5rem 2rem }
  footer { position: static }
}
