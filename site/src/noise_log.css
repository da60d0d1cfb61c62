.badge { margin-inline: 0 }
.corrections { display: flex; align-items: center; justify-content: end; gap: 0.25rem }

/* On a phone, a noise's turn and its Correct button have to be on the screen together. */
@media (max-width: 36rem) {
  section :global(:is(th, td)) { width: auto; min-width: 0; padding-inline: 0.375rem }
  section :global(td.wrap) { overflow-wrap: anywhere }
  .corrections { min-width: 4.5rem; flex-wrap: wrap; gap: 0; padding-block: 0.375rem }
}
