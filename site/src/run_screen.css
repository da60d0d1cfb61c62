.bench { display: grid; gap: 2rem; grid-template-columns: minmax(0, 1fr); align-items: start }
.results { --gap: 2rem }

/* On a wide screen, the form stays beside the results as they scroll. */
@media (min-width: 56rem) {
  .bench { grid-template-columns: 18rem minmax(0, 1fr) }
  .bench > aside { position: sticky; top: 5rem }
}
