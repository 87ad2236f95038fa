.desk { display: grid; grid-template-columns: 19rem minmax(0, 1fr); align-items: start; gap: 2rem }
.controls { display: grid; gap: 1.5rem }
.controls :global([role=group]) { display: grid; gap: .4rem }
.controls :global(h2) { font-size: 1rem }
.over { max-width: none; margin-bottom: 1rem }
.blank { min-height: 24rem; place-content: center; border-radius: var(--radius); background: var(--tint) }

@media (width < 62rem), print {
  .desk { grid-template-columns: minmax(0, 1fr) }
  .blank { min-height: 10rem }
}

@media screen {
  .only-on-paper { display: none }
}

@media print {
  .off-paper { display: none }
}
