.lengths { display: grid; grid-template-columns: 1fr 1fr; gap: .35rem 1rem }
.lengths > small { grid-column: 1 / -1 }
.length { display: grid; grid-template-columns: minmax(0, 1fr) auto; align-items: end; gap: .35rem }
.length label { grid-template-columns: minmax(0, 1fr); white-space: nowrap }
