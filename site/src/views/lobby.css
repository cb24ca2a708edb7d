.panel { gap: 0.9rem }

h1.banner { font-size: 2.4rem }
h1 span { display: block; color: var(--ball) }
p { margin: 0 }
small { color: var(--muted-foreground); font-weight: 400 }

.opponents { display: grid; grid-template-columns: 1fr 1fr; gap: 0.4rem }
.opponents button { display: block; height: auto; padding: 0.55rem 0.7rem; text-align: start }
.opponents strong { font-size: 1.1rem }
.opponents small { display: block; font-size: 0.78rem }

.paces { display: grid; grid-template-columns: repeat(3, 1fr); gap: 0.4rem }
.paces small { grid-column: 1 / -1 }

[aria-pressed] { border: 2px solid transparent; background: var(--panel) }
[aria-pressed]:hover { background: var(--edge) }
[aria-pressed="true"] { border-color: var(--ball); color: var(--ball) }

.play { position: sticky; bottom: 0; min-height: 3.2rem; font-size: 1.2rem }
.trophy { float: inline-end; color: #ffc247 }

footer { display: grid; gap: 0.4rem; margin-top: auto }

@media (max-width: 50rem) and (orientation: portrait), (max-height: 32rem) {
  .panel { gap: 0.6rem }
  h1.banner { font-size: 1.45rem }
  h1 span { display: inline }
}
