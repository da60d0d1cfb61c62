.suspect { display: flex; align-items: center; gap: 0.4rem; color: var(--primary-text) }
.card small { margin-block-start: auto }

/* The note's label needs room to stay on one line beside the allowance. */
form { max-width: 44rem }
