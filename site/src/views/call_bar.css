.call-bar {
  grid-area: call;
  display: flex;
  align-items: center;
  justify-content: space-between;
  gap: 0.4rem 1.5rem;
  min-height: 6rem;
  padding: 0 1.75rem;
  background: var(--panel);
}

h2 { margin: 0; font-size: 1.5rem; font-weight: 800 }
p { margin: 0; color: var(--muted-foreground); font-size: 1.05rem }
[role="timer"] { color: var(--ball); font-size: 2.2rem; font-weight: 800; font-variant-numeric: tabular-nums }
p.refused, p.low { color: var(--alarm); font-weight: 800 }

.choices { display: flex; flex: none; gap: 0.6rem }
button { min-height: 2.9rem; padding-inline: 1.1rem; font-size: 1.05rem }
.serve { background: var(--chalk); color: var(--ink); font-weight: 800; letter-spacing: 0.14em }
.serve:hover { background: var(--ball) }

@media (max-width: 66rem), (max-height: 32rem) {
  .call-bar { gap: 0.6rem; min-height: 4.8rem; padding: 0 0.7rem }
  h2 { font-size: 1.1rem }
  p, button { font-size: 0.85rem; line-height: 1.25 }
  [role="timer"] { font-size: 1.6rem }
  .choices { gap: 0.3rem }
  button { padding-inline: 0.55rem }
  .serve { letter-spacing: 0.04em }
}

/* On the smallest phones, the three serves go below the call. */
@media (max-width: 22rem), (max-width: 40rem) and (orientation: landscape) {
  .call-bar:has(.serve) { flex-direction: column; align-items: start; gap: 0.2rem; padding-block: 0.3rem }
}
