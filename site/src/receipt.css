.receipt { display: flex; align-items: baseline; justify-content: space-between; gap: 0.75rem; min-height: 1.5rem }
