.replay-badge {
  z-index: 1;
  grid-area: stage;
  place-self: start;
  margin: 0.8em;
  padding: 0.3em 0.8em;
  border-radius: 6px;
  background: var(--night);
  font-size: clamp(0.65rem, 1.4vw, 1.1rem);
  font-style: italic;
  font-weight: 800;
  letter-spacing: 0.1em;
  text-transform: uppercase;
}

.replay-badge::before { content: "● "; color: #ff5a52 }
