/* The cards in a row share its tracks, so their wheels line up under names of any length. */
.dial { position: relative; display: grid; grid-row: span 3; grid-template-rows: subgrid; gap: 0.5rem; padding: 0.875rem }
.dial:hover { border-color: var(--primary) }
.dial.suspect { border-color: var(--primary); box-shadow: 0 0 0 1px var(--primary) }

h3, p { margin: 0 }
.heading { display: flex; align-items: start; gap: 0.5rem; overflow-wrap: anywhere }
.heading > div { flex: 1; display: grid }
.rank { flex: none; display: grid; place-items: center; width: 1.6rem; height: 1.6rem; border-radius: 50%; background: var(--muted); font-weight: 600 }
.suspect .rank { background: var(--primary); color: var(--primary-foreground) }

/* The name's button covers the whole card. */
h3 button { position: static; font: inherit; text-align: start }
h3 button::after { content: ""; position: absolute; inset: 0 }

.echo, .blamed { display: block; margin-block-start: 0.35rem; font-style: italic }
.score { display: grid; align-content: start }
.score strong { font-size: 1.15rem; font-variant-numeric: tabular-nums }
.bar { display: flex; height: 0.4rem; margin-block: 0.25rem 0.4rem; overflow: hidden; border-radius: 1rem; background: var(--muted); color: var(--muted-foreground) }
.suspect .bar { color: var(--primary) }
.bar span { background: currentColor }
.bar .even { opacity: 0.35 }

@media (max-width: 30rem) {
  .dial { padding: 0.625rem }
  .score p, .score small, .echo, .blamed { font-size: 0.75rem }
}
