.desk { display: grid; grid-template-columns: 19rem minmax(0, 1fr); align-items: start; gap: 2rem }
.controls { display: grid; gap: 1.5rem }
.controls :global([role=group]) { display: grid; gap: .4rem }
.controls :global(h2) { font-size: 1rem }

@media (width < 62rem), print {
  .desk { grid-template-columns: minmax(0, 1fr) }
}

@media screen {
  .only-on-paper { display: none }
}

@media print {
  .off-paper { display: none }
}
