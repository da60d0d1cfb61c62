.verdict { padding: 1.25rem 1.5rem; border-radius: var(--radius); background: var(--muted); overflow-wrap: anywhere }
.verdict.has-suspect { background: color-mix(in oklab, var(--primary) 12%, var(--background)) }
.verdict > div { display: grid; gap: 0.25rem }

small { color: var(--primary-text); font-weight: 600 }
.has-suspect h2 { font-size: 2rem; line-height: 1.15 }
.later { padding-block-start: 1rem; border-block-start: 1px solid color-mix(in oklab, var(--primary) 25%, transparent) }
.has-suspect .later h2 { font-size: 1.35rem }
