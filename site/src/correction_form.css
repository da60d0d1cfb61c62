/* These are as large as in the form that reports a noise, for a thumb on a phone. */
.correction :global(input[name=turn]) { height: 3.75rem; font: 600 2rem ui-monospace, monospace; letter-spacing: 0.15em; text-align: center }
.correction button { min-height: 2.75rem }

.kinds { display: grid; grid-template-columns: 1fr 1fr; gap: 0.75rem }
.kinds label { padding: 0.75rem; border: 1px solid var(--border); border-radius: var(--radius); font-size: 1.1rem }
.kinds label:has(:checked) { border-color: var(--primary) }
