.verdict { display: flex; flex-wrap: wrap; gap: 1.25rem 2rem; padding: 1.25rem 1.5rem; border-radius: var(--radius); background: var(--muted); overflow-wrap: anywhere }
.verdict.has-suspect { background: light-dark(#f8ebd0, #33281a) }
.verdict > div { flex: 1 1 16rem; display: grid; gap: 0.35rem; align-content: start }

h2, p { margin: 0 }
small { color: var(--primary-text); font-weight: 600 }
.has-suspect h2 { font-family: var(--font-heading); font-size: 2rem; line-height: 1.15 }
