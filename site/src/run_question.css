/* The question may be inside a table's cell, whose text styles it would otherwise inherit. */
.question { text-align: start; white-space: normal; overflow-wrap: anywhere }
.answers { display: flex; flex-wrap: wrap; justify-content: end; gap: 0.5rem }

@media (max-width: 30rem) {
  .answers { display: grid; justify-content: stretch }
}
