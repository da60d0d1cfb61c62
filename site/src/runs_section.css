.suspect { display: flex; align-items: center; gap: 0.4rem; color: var(--primary-text) }
.card small { margin-block-start: auto }
