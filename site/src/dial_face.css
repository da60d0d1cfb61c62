.face { --metal: light-dark(#c9c2b8, #57514a); display: block; width: 100%; height: auto }
.face.suspect { --metal: light-dark(#cf9a3a, #c9973f) }

.teeth { fill: var(--metal) }
.plate { fill: var(--card); stroke: var(--metal); stroke-width: 4 }
.spoke { stroke: var(--metal); stroke-width: 0.6; opacity: 0.6 }
.hub { fill: var(--metal) }
.bunch { fill: var(--metal); opacity: 0.3 }
.even { fill: none; stroke: var(--muted-foreground); stroke-width: 0.7; stroke-dasharray: 2 3 }
.beads-click { stroke: var(--click); stroke-linecap: round }
.beads-scrape { stroke: var(--scrape); stroke-linecap: square }

text { fill: var(--muted-foreground); font-size: 11px; text-anchor: middle; dominant-baseline: central }
