.gap { display: flex; flex-wrap: wrap; align-items: end; gap: .5rem }
.gap > strong { padding-bottom: .4rem }
.gap > :global(div) { width: 5rem }
