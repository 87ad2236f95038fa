.chart {
  display: grid;
  grid-template-columns: fit-content(34%) 1fr;
  align-items: center;
  column-gap: 1rem;
  margin: 0;
  padding-right: calc(1rem + (var(--lines) - 1) * .2rem);
  font-size: .8125rem;
  break-inside: avoid;
}
.axis, figcaption { grid-column: 2; color: var(--muted-foreground); font-size: .6875rem }

/* An odd length has a line for each of its units, so that it's no wider than a round one. */
.axis { --extra: calc((var(--lines) - 1) * .8rem); position: relative; height: calc(1.25rem + var(--extra)) }
.axis span { position: absolute; bottom: .25rem; translate: -50%; line-height: .8rem; text-align: center; white-space: pre }
figcaption { margin-top: .2rem; text-align: end }
.lane-label { line-height: 1.15; overflow-wrap: anywhere }
.lane {
  position: relative;
  align-self: stretch;
  min-height: 1.5rem;
  border-right: 1px solid var(--border);
  background: linear-gradient(to right, var(--border) 1px, transparent 0) 0 0 / calc(100% / var(--columns));
}

.do { --ink: var(--do); --wash: var(--do-wash) }
.avoid { --ink: var(--avoid); --wash: var(--avoid-wash) }
.bar, .stance { display: inline-flex; align-items: center; gap: .25rem; border-radius: .3rem; background: var(--wash); color: var(--ink) }
.bar :global(svg), .stance :global(svg) { flex: none; width: .8rem; height: .8rem; stroke-width: 3 }
.stance { width: 4.25rem; padding: .1rem .4rem; font-size: .75rem; font-weight: 650 }
.bar {
  position: absolute;
  top: calc(50% - .6rem);
  height: 1.2rem;
  padding-left: .2rem;
  overflow: hidden;
  border: 1px solid color-mix(in srgb, var(--ink) 45%, transparent);
  font-size: .6875rem;
  container-type: inline-size;
}
@container (width < 3.2rem) { .bar b { display: none } }

/* Where the times would run together, every other one is raised. */
.crowded .axis { height: calc(2rem + 2 * var(--extra)) }
.crowded .axis span:nth-child(even) { bottom: calc(1.05rem + var(--extra)) }

@media screen and (width < 40rem) {
  .axis { height: calc(2rem + 2 * var(--extra)) }
  .axis span:nth-child(even) { bottom: calc(1.05rem + var(--extra)) }
}
