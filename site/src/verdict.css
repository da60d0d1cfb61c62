.verdict { display: flex; flex-wrap: wrap; gap: 1.25rem 2rem; padding: 1.25rem 1.5rem; border-radius: var(--radius); background: var(--muted); overflow-wrap: anywhere }
.verdict.has-suspect { background: light-dark(#f8ebd0, #33281a) }
.verdict > div { flex: 1 1 16rem; display: grid; gap: 0.35rem; align-content: start }

h2, p { margin: 0 }
small { color: var(--primary-text); font-weight: 600 }
.has-suspect h2 { font-family: var(--font-heading); font-size: 2rem; line-height: 1.15 }

h3 { margin: 0.35rem 0 0; font: inherit; font-weight: 600 }
ul { margin: 0; padding-inline-start: 1.25rem }
