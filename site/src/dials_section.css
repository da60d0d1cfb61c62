.dials { display: grid; gap: 0.75rem; grid-template-columns: repeat(auto-fill, minmax(min(13.5rem, 45%), 1fr)); margin: 0; padding: 0; list-style: none }
