.returns {
  z-index: 1;
  grid-area: stage;
  place-self: center;
  display: flex;
  flex-direction: column;
  gap: 0.3rem;
  width: min(32rem, 100%);
  max-height: calc(100% - 2rem);
  padding: 1rem 1.2rem;
  border-radius: var(--radius);
  background: var(--night);
}

h2 { margin: 0; font-size: 1.2rem; font-weight: 800 }
p { margin: 0; color: var(--muted-foreground); font-size: 0.85rem }
.returns > :global(div) { min-height: 0 }
.returns :global(tr) { --row-background: var(--night) }
.returns :global(:is(th, td)) { height: 2.1rem; padding-block: 0.15rem }
.returns :global(tr:has(.mine)) { --row-background: var(--panel) }

.word { display: flex; flex-wrap: wrap; align-items: center; gap: 0.15rem 0.5rem }
b { min-width: 4.3em; letter-spacing: 0.08em }
strong { color: var(--ball); font-size: 0.85rem }
.mine { padding: 0 0.4em; border-radius: 5px; background: var(--ball); color: var(--ink) }

/* On a phone it fills the court. */
@media (max-width: 50rem) and (orientation: portrait), (max-height: 32rem) {
  .returns { place-self: stretch; gap: 0; width: auto; min-width: 0; max-height: none; min-height: 0 }
  .returns { padding: 0.3rem 0.6rem; border-radius: 0 }
  h2 { font-size: 1rem }
  p { display: none }
  .returns :global(:is(th, td)) { padding-inline: 0.3rem }
}
