.above-sheet { max-width: none; margin-bottom: 1rem }
.blank { min-height: 24rem; place-content: center; border-radius: var(--radius); background: var(--tint) }

@media (width < 62rem), print {
  .blank { min-height: 10rem }
}

@media print {
  .above-sheet { display: none }
}
