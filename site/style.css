@import "stet/look";
@import "./font.css";

@palette { color: #f2902b; gray: warm }

:root {
  --night: #161114;
  --panel: #211a1d;
  --rule: #3a2f32;
  --cream: #fbeedd;
  --faint: #b9a79f;
  --gold: #ffd479;
  --orange: #f2902b;
  --serif: "Iowan Old Style", "Palatino Linotype", Palatino, Georgia, serif;
}

body { background: var(--night); color: var(--cream) }

/* A replay has a place of its own, so it never covers the picture or moves it. Between replays,
   a neighbor spreads into that place. */
.studio {
  display: grid;
  grid-template:
    "header header" auto
    "stage  replay" clamp(9.5rem, 29dvh, 15rem)
    "stage  scores" minmax(0, 1fr)
    "booth  scores" 8rem / minmax(0, 1fr) 20rem;
  gap: 0.625rem;
  height: 100dvh;
  /* A picture that was any wider for its height would crop the chick. */
  max-width: min(120rem, 300dvh);
  margin: 0 auto;
  padding: 0.625rem 0.875rem 0.875rem;
  background: none;
  color: inherit;
}

.studio > header {
  grid-area: header;
  display: flex;
  flex-wrap: wrap;
  align-items: center;
  justify-content: space-between;
  gap: 0.25rem 1rem;
}

h1 { margin: 0; font: 400 1.5rem var(--serif) }
h1 em { color: var(--gold) }

.controls { display: flex; align-items: center; gap: 0.5rem; white-space: nowrap }

/* The picture, and what's laid over it */

.stage {
  grid-area: stage;
  position: relative;
  overflow: hidden;
  border-radius: 0.75rem;
  background: #2a2024;
  container-type: size;
}

:is(.stage, .inset) canvas { position: absolute; inset: 0; width: 100%; height: 100% }
#picture { touch-action: none; cursor: crosshair; user-select: none }

.bug {
  position: absolute;
  top: 0.75rem;
  left: 0.75rem;
  display: flex;
  overflow: hidden;
  margin: 0;
  border-radius: 0.375rem;
  background: rgb(22 17 20 / 0.9);
  font-size: 0.875rem;
  font-variant-numeric: tabular-nums;
  white-space: nowrap;
  pointer-events: none;
}

.bug > * { padding: 0.3rem 0.65rem }
.bug b { background: #c43d2e; letter-spacing: 0.08em; text-transform: uppercase }
.bug span + span { border-left: 1px solid var(--rule) }

.tip {
  position: absolute;
  inset: auto 1rem 0.75rem;
  max-width: 33rem;
  margin: 0 auto;
  padding: 0.5rem 1rem;
  border-radius: 0.5rem;
  background: rgb(22 17 20 / 0.8);
  font-size: 0.875rem;
  text-align: center;
  pointer-events: none;
}

@container (max-height: 22rem) {
  .stage .bug { top: 0.375rem; left: 0.375rem; font-size: max(0.6875rem, var(--floor-badge, 0px)) }
  .stage .bug > * { padding: 0.05rem 0.4rem }
  .tip { inset: auto 0.375rem 0.375rem; padding: 0.25rem; font-size: max(0.75rem, var(--floor-tip, 0px)); line-height: 1.2 }
}

@container (max-height: 15rem) {
  .tip { left: 64cqw }
}

@media (width > 56rem) and (height > 32rem) {
  .studio:not(:has(.inset)) > aside { grid-row-start: replay }
}

/* In a small window the scoreboard's row has no height, so it hangs below the rest. */
@media (max-width: 56rem), (max-height: 32rem) {
  .studio {
    grid-template:
      "header header" auto
      "stage  stage" minmax(0, 1fr)
      "booth  replay" clamp(8.75rem, 29dvh, 9.5rem)
      "scores scores" 0 / minmax(0, 1fr) 11.5rem;
    gap: 0.5rem;
    padding: 0.5rem 0.5rem 0;
  }

  .studio > aside { height: max-content }
  .studio:not(:has(.inset)) > .booth { grid-row-start: replay; grid-column-end: replay }
}

/* A phone that's held sideways has the commentators next to the picture. That takes 34 rems,
   either of the browser's font or of one that has been cut to fit (font.css). */
@media (max-height: 32rem) and ((min-width: 34rem) or ((min-width: calc(34 * 16px)) and (min-aspect-ratio: 34 / 22.5))) {
  .studio {
    grid-template:
      "header header" auto
      "stage  replay" minmax(0, 5fr)
      "stage  booth" minmax(0, 4fr)
      "scores scores" 0 / minmax(0, 1fr) clamp(11.5rem, 32vw, 20rem);
  }

  .studio > .booth { display: grid; grid-template: auto minmax(0, 1fr) / 1fr 1fr; justify-items: center; padding: 0.75rem }
  .booth > .captions { grid-area: 2 / span 2; justify-self: stretch; max-height: 100% }
}

/* At the foot of a small window a notice would cover the captions, so it goes under the buttons. */
@media (max-width: 56rem) {
  .toasts { --toasts-inset: 4.5rem auto auto 0.5rem }
}

@media (max-height: 32rem) {
  .toasts { --toasts-inset: 2.5rem auto auto 0.5rem }
}

/* The title would need a row of its own here, so it's left to screen readers. */
@media (max-width: 52rem) and (max-height: 32rem) {
  h1 { position: absolute; clip-path: inset(50%) }
}

@media (max-width: 36rem) {
  .controls { justify-content: space-between; gap: 0; width: 100% }
  .controls > button { padding-inline: 0.3rem }
  .controls > button svg { display: none }
}

@media (max-width: 27rem) {
  .controls > button { padding-inline: 0.15rem }
  .controls > label { gap: 0.25rem; padding: 0 }
}

@media (max-width: 25rem) {
  .controls > button { font-size: max(0.75rem, var(--floor-button, 0px)) }
  .controls > label { font-size: max(0.75rem, var(--floor-switch, 0px)) }
}
