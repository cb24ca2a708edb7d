.progress { display: grid; gap: 0.4rem }
h2 { margin: 0; color: var(--ball); font-size: 1.5rem; font-weight: 800 }
.progress > div { display: flex; align-items: center; gap: 0.5rem; padding: 0.45rem 0.8rem }
.progress > div { border-radius: 8px; background: var(--panel) }
.progress strong { font-size: 1.15rem }
small { flex: 1; color: var(--muted-foreground) }

.stars, .stars > span { display: flex; gap: 0.2rem; color: var(--muted-foreground) }
.stars :global(svg) { width: 1.5rem; height: 1.5rem }
.earned :global(svg) { color: #ffc247; fill: currentColor }

@media (max-width: 50rem) and (orientation: portrait), (max-height: 32rem) {
  .progress { gap: 0 }
  h2 { font-size: 1.15rem; line-height: 2.75rem }
  .progress > div { padding-block: 0.3rem }
}
