/* The two lengths share a row only if each has room for six digits and its unit. */
.lengths { display: flex; flex-wrap: wrap; align-items: start; gap: .35rem 1rem }
.lengths > small { width: 100% }
.length {
  display: grid;
  flex: 1;
  grid-template-columns: minmax(calc(6ch + 1.75rem), 1fr) max-content;
  align-items: end;
  gap: .35rem;
  min-width: min-content;
}
.length label { grid-template-columns: minmax(0, 1fr); white-space: nowrap }
.length > :global(.field-error) { grid-area: 2 / 1 / auto / -1 }
