.scoreboard { display: grid; gap: 3px }
.captions, .line { display: grid; grid-template-columns: 1fr 3.4rem 3.4rem; text-align: center }
.captions > :first-child, .line > div { text-align: start }
.captions { margin: 0; color: var(--muted-foreground); font-size: 0.8rem }
.is-tense { color: var(--ball); font-weight: 800 }

.line { overflow: hidden; border-radius: 8px; background: var(--panel) }
.line > div { padding: 0.45rem 0.8rem }
strong { font-size: 1.15rem }
small { display: block; color: var(--muted-foreground) }
.games, .points { display: grid; place-items: center; font-size: 1.5rem; font-weight: 800 }
.games { background: var(--edge) }
.points { background: var(--chalk); color: var(--ink) }

.serving {
  display: inline-block;
  width: 0.65rem;
  height: 0.65rem;
  margin-inline-start: 0.5rem;
  border-radius: 50%;
  background: var(--ball);
}
