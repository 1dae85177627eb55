@import "stet/look";

@palette { color: #f2902b; gray: warm }

:root {
  --night: #161114;
  --panel: #211a1d;
  --rule: #3a2f32;
  --cream: #fbeedd;
  --faint: #b9a79f;
  --gold: #ffd479;
  --orange: #f2902b;
  --serif: "Iowan Old Style", "Palatino Linotype", Palatino, Georgia, serif;
}

body { background: var(--night); color: var(--cream) }

/* A replay has a place of its own, so it never covers the picture or moves it. Between replays,
   a neighbor spreads into that place. */
.studio {
  display: grid;
  grid-template:
    "header header" auto
    "stage  replay" clamp(9.5rem, 29dvh, 15rem)
    "stage  scores" minmax(12.5rem, 1fr)
    "booth  scores" 8rem / minmax(0, 1fr) 20rem;
  gap: 0.625rem;
  height: 100dvh;
  max-width: 120rem;
  margin: 0 auto;
  padding: 0.625rem 0.875rem 0.875rem;
  background: none;
  color: inherit;
}

.studio > header {
  grid-area: header;
  display: flex;
  flex-wrap: wrap;
  align-items: center;
  justify-content: space-between;
  gap: 0.25rem 1rem;
}

h1 { margin: 0; font: 400 1.5rem var(--serif) }
h1 em { color: var(--gold) }

.controls { display: flex; align-items: center; gap: 0.5rem; white-space: nowrap }

/* The picture, and what's laid over it */

.stage {
  grid-area: stage;
  position: relative;
  overflow: hidden;
  border-radius: 0.75rem;
  background: #2a2024;
  container-type: size;
}

:is(.stage, .inset) canvas { position: absolute; inset: 0; width: 100%; height: 100% }
#picture { touch-action: none; cursor: crosshair; user-select: none }

.bug {
  position: absolute;
  top: 0.75rem;
  left: 0.75rem;
  display: flex;
  overflow: hidden;
  margin: 0;
  border-radius: 0.375rem;
  background: rgb(22 17 20 / 0.9);
  font-size: 0.875rem;
  font-variant-numeric: tabular-nums;
  white-space: nowrap;
  pointer-events: none;
}

.bug > * { padding: 0.3rem 0.65rem }
.bug b { background: #c43d2e; letter-spacing: 0.08em; text-transform: uppercase }
.bug span + span { border-left: 1px solid var(--rule) }

.tip {
  position: absolute;
  inset: auto 1rem 0.75rem;
  max-width: 33rem;
  margin: 0 auto;
  padding: 0.5rem 1rem;
  border-radius: 0.5rem;
  background: rgb(22 17 20 / 0.8);
  font-size: 0.875rem;
  text-align: center;
  pointer-events: none;
}

@media (width > 56rem) {
  .studio:not(:has(.inset)) > aside { grid-row-start: replay }
}

@media (max-width: 56rem) {
  .studio {
    grid-template:
      "header header" auto
      "stage  stage" max(24rem, 100dvh - 16.5rem)
      "booth  replay" 9.5rem
      "scores scores" auto / minmax(0, 1fr) 11.5rem;
    height: auto;
    padding: 0.5rem;
  }

  .studio:not(:has(.inset)) > .booth { grid-column-end: replay }
}

@media (max-width: 30rem) {
  .controls { justify-content: space-between; gap: 0; width: 100% }
  .controls > button { padding-inline: 0.3rem }
  .controls > button svg { display: none }
}
