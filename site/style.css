@import "stet/look";

@palette { color: #0e7490 }

:root {
  --tint: color-mix(in srgb, var(--primary) 8%, var(--background));
  --do: light-dark(#14603c, #8fe0b4);
  --do-wash: light-dark(#dcf4e6, #14352a);
  --avoid: light-dark(#a3232f, #ffb0b3);
  --avoid-wash: light-dark(#fde5e4, #451d22);
}

h1, h2, h3, p, small { overflow-wrap: anywhere }
.settings { max-width: 34rem }
:where(.list) small { white-space: normal }
.row-link { font-weight: 600 }
.disputes { margin-top: .3rem }
.when { display: grid; grid-template-columns: minmax(0, 6fr) minmax(0, 5fr); gap: .5rem }
.outcome { display: flex; align-items: center; gap: .5rem }
.search { max-width: 20rem }
dialog.roomy { width: 52rem }
.brand .tooth { color: var(--primary-text); fill: var(--tint) }
nav .badge { border-radius: 1rem; background: var(--avoid-wash); color: var(--avoid); font-weight: 650 }
.tooth { width: 1.5rem; height: 1.5rem; fill: none; stroke: currentColor; stroke-width: 2; stroke-linejoin: round }

/* A note keeps its lines, even where a form quotes a colleague's. */
.note, .field-error { white-space: pre-line }

/* Signing in */
.lobby { max-width: 32rem; margin-inline: auto; padding: 12vh 1rem 2rem }
body:has(.sign-in) { min-height: 100dvh; background: var(--tint) }
.sign-in .tooth { width: 2.75rem; height: 2.75rem; color: var(--primary-text) }
.sign-in { width: 100%; max-width: 24rem; margin-inline: auto }
.signed-out { visibility: hidden }
.sign-in-again { width: 26rem; border: 0; background: none; box-shadow: none }
.sign-in-again[open] { display: grid; gap: 1rem }
.sign-in-again > .row { order: -1 }
.sign-in-again::backdrop { background: var(--background) }

@media print {
  /* At this size, a visit with three treatments usually fits on one page. */
  :root { font-size: 13.5px }
  @page { margin: 12mm }
  .shell > header, .toasts { display: none }
  .shell > main { padding: 0 }

  /* The desk's question about a finishing time is never on the paper. */
  .shell:has(.desk) ~ dialog { display: none }
}
