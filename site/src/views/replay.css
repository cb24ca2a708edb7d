.replay-badge {
  z-index: 1;
  grid-area: stage;
  place-self: start;
  margin: 1rem;
  padding: 0.3rem 0.9rem;
  border-radius: 6px;
  background: var(--night);
  font-size: 1.1rem;
  font-style: italic;
  font-weight: 800;
  letter-spacing: 0.1em;
  text-transform: uppercase;
}

.replay-badge::before { content: "● "; color: #ff5a52 }
