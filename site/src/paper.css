.paper {
  display: grid;
  grid-template-columns: minmax(0, 1fr);
  gap: 1rem;
  padding: 2rem;
  border: 1px solid var(--border);
  border-radius: .4rem;
  background: #fff;
  box-shadow: 0 .5rem 2rem #0e749018;
  print-color-adjust: exact;
}
.paper p { max-width: none; margin-block: 0 }
.masthead { display: flex; flex-wrap: wrap-reverse; justify-content: space-between; align-items: start; gap: .5rem 1.5rem; padding-bottom: 1rem; border-bottom: 2px solid var(--primary) }
.masthead > div { flex: 1 1 18rem }
h2 { margin-bottom: .25rem; font-size: 1.75rem }
.treated { font-size: 1rem; font-weight: 600 }
.finished, .note, h3 small { color: var(--muted-foreground) }
.paper .finished + .earlier, .paper .replaces { margin-top: .4rem }
.replaces { font-weight: 600 }
.practice { display: flex; align-items: center; gap: .4rem; color: var(--primary-text); font-weight: 650 }

.steps { margin: 0; padding: 0; list-style: none }
.step { display: grid; grid-template-columns: 10.75rem minmax(0, 1fr); margin: 0; break-inside: avoid }
h3 { padding: 0 1rem .5rem 0; font-size: .875rem; line-height: 1.35rem; text-align: end }
h3 small { display: block; font-weight: 400; line-height: 1 }
.amount, .date { white-space: nowrap }
.changes { position: relative; display: grid; align-content: start; gap: .4rem; padding: 0 0 .9rem 1rem; border-left: 2px solid var(--border) }
.step:last-child .changes { border-color: transparent }
.changes::before { content: ""; position: absolute; top: .3rem; left: calc(-.375rem - 1px); box-sizing: border-box; width: .75rem; height: .75rem; border: 2px solid var(--primary); border-radius: 50%; background: var(--primary) }
.quiet .changes::before { background: #fff }
.rule { display: grid; grid-template-columns: auto 1fr; align-items: start; gap: .5rem }
.notes { margin: 0 0 0 4.75rem; padding: 0; font-size: .8125rem; list-style: none }
.note { margin: 0; overflow-wrap: anywhere }

/* A note may have several lines, so a bullet and a gap show where the next begins. */
.several { padding-left: 1rem; list-style: disc }
.note + .note { margin-top: .3rem }

.paper .caution { margin: .3rem 0 0 4.75rem; font-size: .8125rem; font-weight: 650 }
.closing { padding: .75rem 1rem; border-radius: .4rem; background: #ecf6f8; white-space: pre-line; break-inside: avoid }

@media screen and (width < 40rem) {
  .paper { padding: 1rem }
  .step { grid-template-columns: minmax(0, 1fr) }
  h3 { text-align: start }
  h3 small { display: inline }
  .changes { margin: 0 0 .75rem .4rem; padding-bottom: 0 }
}

@media print {
  .paper { padding: 0; border: 0; box-shadow: none; gap: .6rem }
  h3 { padding-bottom: .25rem }
  .changes { gap: .3rem; padding-bottom: .7rem }
  .finished, .note, h3 small { color: #333 }
}
