.case { max-width: none }
.same-way { display: flex; flex-wrap: wrap; align-items: baseline; gap: .25rem 1.5rem }
.same-way > label { width: auto }
.same-way ul { flex: 1 1 18rem; margin: 0; overflow-wrap: anywhere }
.same-way li { margin: 0 }
.same-way small { display: block }
.verdict { display: flex; flex-wrap: wrap; align-items: end; gap: .5rem }
.verdict > :global(div) { flex: 1 1 16rem }
