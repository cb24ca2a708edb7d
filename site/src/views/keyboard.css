.keyboard { grid-area: keys; display: none; align-content: end; gap: 5px; padding: 6px 4px 10px }
.keyboard > div { display: flex; justify-content: center; gap: 4px }

.key {
  width: calc(10% - 4px);
  min-width: 0;
  height: clamp(2.3rem, 5.6dvh, 3.4rem);
  min-height: 0;
  padding: 0;
  border: 0;
  border-radius: 6px;
  background: var(--edge);
  font-size: 1.15rem;
  font-weight: 700;
  text-transform: uppercase;
  touch-action: manipulation;
}

.key:active { background: var(--ball); color: var(--ink) }
.erase { width: 16% }

@media (pointer: coarse), (max-width: 50rem) and (orientation: portrait) {
  .keyboard { display: grid }
}
