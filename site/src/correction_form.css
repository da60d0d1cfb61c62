/* These are as large as in the form that reports a noise, for a thumb on a phone. */
form :global(input[name=turn]) { height: 3.75rem; font: 600 2rem ui-monospace, monospace; letter-spacing: 0.15em; text-align: center }
button { min-height: 2.75rem }
.overdue { --gap: 0.5rem; margin-block-start: 1rem }

.kinds { display: grid; grid-template-columns: 1fr 1fr; gap: 0.75rem }
.kinds label { padding: 0.75rem 0.5rem; white-space: nowrap; border: 1px solid var(--border); border-radius: var(--radius); font-size: 1.1rem }
.kinds label:has(:checked) { border-color: var(--primary) }

/* A phone's keyboard and the page's notices come up from the bottom. */
@media (max-width: 36rem) {
  :global(dialog.correction) { margin-block-start: 1rem }
}
