.report { gap: 0.75rem }
.report.late { border-style: dashed }

/* The field looks like the counter that it's copied from. */
.report :global(input) { height: 3.75rem; font: 600 2rem ui-monospace, monospace; letter-spacing: 0.15em; text-align: center }

.kinds { display: grid; grid-template-columns: 1fr 1fr; gap: 0.75rem }
.kinds button { height: 3.25rem; font-size: 1.1rem }
