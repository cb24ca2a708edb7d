.scoreboard { display: grid; gap: 3px }
.captions, .line { display: grid; grid-template-columns: 1fr 3.4rem 3.4rem; text-align: center }
.captions > :first-child, .line > div { text-align: start }
.captions { margin: 0; color: var(--muted-foreground); font-size: 0.8rem }
.is-tense { color: var(--ball); font-weight: 800 }

.line { overflow: hidden; border-radius: 8px; background: var(--panel) }
.line > div { padding: 0.45rem 0.8rem }
strong { font-size: 1.15rem }
small { display: block; color: var(--muted-foreground) }
.games, .points { display: grid; place-items: center; font-size: 1.5rem; font-weight: 800 }
.games { background: var(--edge) }
.points { background: var(--chalk); color: var(--ink) }

.serving {
  display: inline-block;
  width: 0.65rem;
  height: 0.65rem;
  margin-inline-start: 0.5rem;
  border-radius: 50%;
  background: var(--ball);
}

@media (max-width: 50rem) and (orientation: portrait), (max-height: 32rem) {
  .scoreboard { grid-template-columns: 1fr 1fr; gap: 0 0.4rem }
  .captions { grid-column: 1 / -1; align-items: center; height: 2.75rem }
  .captions > [aria-hidden] { display: none }
  .line { grid-template-columns: minmax(0, 1fr) 1.7rem 2.3rem }
  .line > div { padding: 0.15rem 0.5rem; line-height: 1.2 }
  .games, .points, strong { font-size: 1.05rem }
  .vocabulary { display: none }
}
