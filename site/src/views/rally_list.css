.rally { display: flex; flex: 1; flex-direction: column; gap: 0.5rem; min-height: 6rem }
h2 { margin: 0; color: var(--muted-foreground); font-size: 0.8rem; font-weight: 400 }
ol { display: flex; flex-direction: column; gap: 0.3rem; margin: 0; padding: 0; overflow: auto }
li { display: grid; grid-template-columns: 1.7rem 3.1rem auto 1fr; align-items: center; margin: 0 }
.shot-number, .hitter, .note { color: var(--muted-foreground); font-size: 0.85rem }
.shot-number { font-weight: 800; font-variant-numeric: tabular-nums }
.note { line-height: 1.05; text-align: end; white-space: pre-line }
.tweener { color: var(--ball); font-weight: 800 }

.example { display: flex; align-items: center; gap: 0.5rem; font-size: 0.82rem }

.letters { display: inline-flex; gap: 2px }

b {
  width: 1.9em;
  border-radius: 5px;
  background: var(--edge);
  color: var(--chalk);
  font-weight: 800;
  line-height: 1.9;
  text-align: center;
}

.changed { background: var(--lane); color: var(--ink) }

/* During play on a phone, the rally is one row. */
@media (max-width: 50rem) and (orientation: portrait), (max-height: 32rem) {
  :global(.in-play) .rally { min-height: 0 }
  :global(.in-play) ol { flex-direction: row; gap: 0.6rem; font-size: 0.7rem; scrollbar-width: none }
  :global(.in-play) li { display: flex; gap: 0.2rem }
  :global(.in-play) .shot-number { font-size: inherit }
  :global(.in-play) b { width: 1.25em }
  :global(.in-play) :is(h2, .hitter, .note) { display: none }
}
