.hero { display: grid; grid-template-columns: 1fr 24rem; align-items: center; gap: 2rem 4rem }
.hero h1 { font-size: clamp(2.25rem, 6vw, 3.75rem); font-weight: 800; line-height: 1.05 }
.wordmark { display: flex; align-items: center; gap: 0.5rem; color: var(--primary-text); font-weight: 700 }
.lead { font-size: 1.25rem; white-space: pre-line }
.price-cards { display: grid; grid-template-columns: repeat(auto-fit, minmax(14rem, 1fr)); gap: 1rem }
.price-card { align-content: start }

@media (max-width: 52rem) {
  .hero { grid-template-columns: 1fr }
}
