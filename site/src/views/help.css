.rule { display: grid; gap: 0.4rem }
h2 { outline: none }
h3 { margin: 0; color: var(--ball) }
.rule p { margin: 0 }

/* A fixed height keeps the search field still while the list shrinks. */
.word-book { align-content: start; width: 38rem; max-width: calc(100vw - 2rem); height: 44rem }
header { display: flex; align-items: center; justify-content: space-between }
