dl { display: grid; grid-template-columns: repeat(3, 1fr); gap: 0.4rem; margin: 0 }
dl > div { display: block; padding: 0.6rem 0.7rem; border-radius: 8px; background: var(--panel) }
dt { font-size: 0.8rem }
dt, dd { margin: 0; color: var(--muted-foreground) }
strong { color: var(--chalk); font-size: 1.5rem }
