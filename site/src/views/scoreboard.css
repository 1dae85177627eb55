aside {
  grid-area: scores;
  display: flex;
  flex-direction: column;
  gap: 0.75rem;
  overflow-y: auto;
  padding: 0.875rem;
  border-radius: 0.75rem;
  background: var(--panel);
  font-variant-numeric: tabular-nums;
}

.heading { display: flex; align-items: center; justify-content: space-between }
h2 { margin: 0; font: 400 1.2rem var(--serif) }
#weather { display: flex; align-items: center; gap: 0.375rem; color: var(--gold); font-size: 0.8125rem }
#weather.wet { color: #9fd0ff }

/* The four nests side by side, under a strip of sky */

.nests {
  --sky: linear-gradient(#8cc5e2, #ffe7bd);
  position: relative;
  display: flex;
  flex: 1 0 11rem;
  margin: 0;
  padding: 0;
  border-radius: 0.5rem;
  background: linear-gradient(#655354, #3a2b2f);
  list-style: none;
  container-type: size;
}

.nests::before { content: ""; position: absolute; inset: 0 0 auto; height: 1.75rem; border-radius: 0.5rem 0.5rem 0 0; background: var(--sky) }

/* The shafts give up the room that a replay takes, so that the figures stay in sight. */
@media (width > 56rem) and (height > 32rem) {
  :global(.inset) + aside .nests { flex-basis: 6rem }
  :global(.inset) + aside:has(:global(tr:nth-child(5))) .nests { flex-basis: 4rem }
}

.nests.raining { --sky: repeating-linear-gradient(105deg, #66788f 0 9px, #b9d3ee 9px 10px) }
.nests li { display: grid; flex: 1; grid-template-rows: 1fr auto auto; padding: 1.75rem 0 0.375rem; font-size: 0.75rem; line-height: 1.25; text-align: center }
.nests small { color: var(--faint); font-size: max(1em, var(--floor-height, 0px)) }
.nests li:first-child b { color: var(--gold) }

.shaft { position: relative; margin-bottom: 1rem }
.shaft::before { content: ""; position: absolute; inset: 33.3% 0; border-block: 1px dashed rgb(255 212 121 / 0.3) }
.dug { position: absolute; bottom: 0; left: calc(50% - 0.25rem); width: 0.5rem; border-radius: 1rem; background: #96807a }

.bubble {
  position: absolute;
  top: -0.75rem;
  left: -0.5rem;
  display: grid;
  place-items: center;
  width: 1.5rem;
  height: 1.5rem;
  border-radius: 50%;
  background: #ddcdc0;
  color: #40261a;
  font-size: 0.875rem;
}

li:first-child .bubble { background: var(--gold); box-shadow: 0 0 0.75rem var(--orange) }

/* A shorter shaft would put every chick near the sky, so the heights are left to the figures. */
@container (height < 10.75rem) {
  .nests::before, .shaft { display: none }
  .nests li { grid-template-rows: none; align-content: center; gap: 0.25rem; padding: 0 }
  .nests small { color: inherit; font-size: 1.1rem; font-weight: 600 }
}

.splits { flex: none; border: 0; background: none }
.splits :global(:is(th, td)) { height: auto; padding: 0.3rem 0.4rem; background: none; font-size: 0.8125rem }
.splits :global(tbody tr:first-child) { color: var(--gold) }

/* The fifth row is the quickest chick from the notebook. */
.splits :global(tbody tr:nth-child(5)) { color: #b9d8c2; font-style: italic }

dl { display: grid; grid-template-columns: repeat(3, 1fr); gap: 0.5rem; margin: 0 }
dl > div { display: block }
dt, .energy { color: var(--faint); font-size: 0.75rem; font-weight: 400; white-space: nowrap }
dd { margin: 0; font-size: 1.2rem; font-weight: 600; line-height: 1.2 }

.energy { display: flex; align-items: center; gap: 0.75rem }
progress { flex: 1; min-width: 0 }
