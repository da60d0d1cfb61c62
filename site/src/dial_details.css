.details { width: 54rem }
.row { flex-wrap: nowrap; align-items: start }
.halves { display: grid; gap: 1.5rem; grid-template-columns: repeat(auto-fit, minmax(min(18rem, 100%), 1fr)); align-items: start }
.turns { display: flex; flex-wrap: wrap; gap: 0.15rem 0.9rem }
.in-bunch { padding: 0.1rem 0.45rem; margin-inline-end: -0.45rem; border-radius: 1rem; background: var(--primary); color: var(--primary-foreground); font-weight: 600 }
