.damage { grid-area: call; padding: 0.8em 1rem; background: var(--panel); color: var(--alarm) }
p { margin: 0; font-weight: 700 }

@media (max-width: 50rem) and (orientation: portrait), (max-height: 32rem) {
  .damage { padding-block: 0.4em; font-size: 0.8rem; line-height: 1.25 }
}
