.results {
  position: absolute;
  inset: auto 0.75rem 0.75rem;
  display: flex;
  flex-direction: column;
  align-items: center;
  gap: 0.6rem;
  max-width: 44rem;
  max-height: calc(100cqh - 1.5rem);
  margin: 0 auto;
  padding: 1rem;
  border-radius: 0.75rem;
  background: rgb(22 17 20 / 0.92);
  text-align: center;
}

h2 { margin: 0; color: var(--gold); font: 400 clamp(1.5rem, max(4cqw, var(--floor-result, 0px)), 2.25rem) / 1.1 var(--serif) }
h2:focus { outline: none }
p { margin: 0; color: var(--faint); font-size: 0.9rem }

/* If the picture is too small for all of this, only the details scroll. */
.details { display: grid; gap: inherit; width: 100%; overflow-y: auto }

.placing { color: var(--cream); font: 1.15rem var(--serif) }
.broken { justify-self: center; text-align: start }
.broken:empty { display: none }
.broken p { color: var(--cream); line-height: 1.7 }
.broken b { padding: 0.05rem 0.35rem; border-radius: 0.25rem; background: var(--gold); color: var(--night); font-size: 0.75em; letter-spacing: 0.08em; text-transform: uppercase }

ul { display: grid; grid-template-columns: repeat(auto-fit, minmax(14.25em, 1fr)); gap: 0.375rem; margin: 0; padding: 0.25rem; list-style: none }
li { margin: 0 }
li button { justify-content: start; width: 100% }
small { margin-left: auto; color: var(--gold) }
.onward { display: flex; flex: none; gap: 0.5rem }

@container (max-height: 22rem) {
  .results { inset: auto 0.25rem 0.25rem; gap: 0.15rem; max-height: calc(100cqh - 0.5rem); padding: 0.375rem }
  h2 { font-size: max(1.2rem, var(--floor-result, 0px)) }
  ul { grid-template-columns: repeat(auto-fit, minmax(max(9.5rem, var(--floor-highlight-width, 0px)), 1fr)); gap: 0.25rem }
  li button { gap: 0.25rem; padding-inline: 0.375rem; font-size: max(0.75rem, var(--floor-highlight, 0px)) }
  button :global(svg) { display: none }
  .placing { font-size: max(1rem, var(--floor-placing, 0px)) }
  .broken p { font-size: max(0.75rem, var(--floor-record, 0px)); line-height: 1.35 }
}

@container (max-height: 12rem) {
  .again { display: none }
  li button { min-height: 0; height: 1.5rem; padding-block: 0 }
}

@container (max-width: 24rem) {
  .onward button { padding-inline: 0.5rem }
  .onward :global(svg) { display: none }
}
