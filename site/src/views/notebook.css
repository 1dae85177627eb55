.notebook {
  --paper: #fbf3df;
  --ink: #27345c;
  --pencil: #5f564e;
  --red: #b23a2a;
  --hand: "Segoe Print", "Bradley Hand", "Chalkboard SE", var(--serif);
  --line: 1.75rem;
  display: flex;
  flex-direction: column;
  gap: 0;
  width: min(42rem, 100vw - 1rem);
  max-width: none;
  max-height: calc(100dvh - 1rem);
  margin: auto;
  padding: 0;
  overflow: hidden;
  border: 0;
  background: #35503f;
  color: var(--ink);
}

header { display: flex; flex: none; align-items: center; justify-content: space-between; margin: 0; padding: 0.5rem 0.75rem }
h2 { margin: 0; color: var(--gold); font: 400 1.35rem var(--serif) }

.leaves { display: grid; gap: 0.75rem; overflow-y: auto; overscroll-behavior: contain; margin: 0; padding: 0.25rem 0.75rem 0.75rem; container-type: inline-size }
.leaves:focus-visible { outline: 2px solid var(--gold); outline-offset: -2px }

/* A leaf has a red margin, with holes for the rings. */
.paper {
  position: relative;
  min-width: 0;
  margin: 0;
  padding: 1rem 1.25rem 1rem 3.25rem;
  border-radius: 0.15rem 0.6rem 0.6rem 0.15rem;
  background:
    radial-gradient(circle, #35503f 0.3rem, transparent 0.35rem) 0 0.5rem / 2.25rem 3.5rem repeat-y,
    linear-gradient(#dd9c8c 0 0) 2.4rem 0 / 1px 100% no-repeat,
    var(--paper);
  box-shadow: 0 2px 0 #dccfae, 0 4px 6px rgb(0 0 0 / 0.35);
}

.blank { padding-block: 2.5rem; font: italic 1.1rem / var(--line) var(--hand) }
.trouble { color: var(--red); font: 700 1rem var(--serif) }

/* This stays in view at whichever page is open. */
.pinned { flex: none; margin: 0 0.75rem 0.5rem; padding: 0.35rem 0.6rem; border-radius: 0.3rem; background: var(--paper); font-size: 0.875rem }

.records { display: grid; gap: 0.75rem }
.ground { border: 0; border-radius: 0; background: none }
.ground :global(table) { table-layout: fixed }
.ground :global(:is(th, td)) { height: auto; padding: 0.15rem 0.25rem; border-color: #c5d2de; background: none; white-space: normal }
.ground :global(th) { color: var(--red); font: 700 0.9rem var(--serif) }
.ground :global(td) { color: var(--ink); font: italic 0.95rem var(--hand) }
.ground :global(td:first-child) { color: var(--pencil); font: 0.9rem var(--serif) }

article { display: grid; grid-template: auto auto 1fr auto / minmax(0, 2fr) minmax(0, 3fr); gap: 0.75rem 1.5rem }
article > :global(.sketch) { grid-row: span 4 }

article:focus { outline: none }

hgroup { display: block }
hgroup p { margin: 0; color: var(--pencil); font: 0.95rem var(--serif) }
hgroup .serial { color: var(--red); font-weight: 700 }
h3 { margin: 0; color: var(--ink); font: italic 600 clamp(1.4rem, max(5.5cqw, var(--floor-name, 0px)), 2.25rem) / 1.2 var(--hand) }

dl { display: block; margin: 0 }
dl > div { display: flex; align-items: baseline; justify-content: space-between; gap: 0.25rem; padding: 0; border: 0; border-bottom: 1px solid #c5d2de; white-space: nowrap }
dt { color: var(--pencil); font: 0.9rem / var(--line) var(--serif) }
dd { margin: 0; color: var(--ink); font: italic 1.05rem / var(--line) var(--hand) }

.jotting { align-self: end; margin: 0 0 0.5rem; color: var(--pencil); font: italic 1rem / 1.4 var(--hand); rotate: -1.2deg }
.jotting::after { content: " W.A."; white-space: nowrap }

.tear { justify-self: end; border: 1px dashed #b9a98a; color: var(--pencil); font: 0.85rem var(--serif) }
.tear:is(:hover, :focus-visible) { color: var(--red) }

/* Sione's cup has been on every page. */
article::after { content: ""; position: absolute; right: 1.5rem; top: 0.75rem; width: 4.5rem; height: 4.5rem; border: solid rgb(160 105 40 / 0.16); border-width: 4px 2px 1px 3px; border-radius: 50%; pointer-events: none }

@container (max-width: 30rem) {
  .paper { --line: 1.5rem; padding: 0.75rem 0.5rem 0.75rem 1.5rem; background-position: 0 0.5rem, 1.15rem 0, 0 0; background-size: 1.1rem 3.5rem, 1px 100%, auto }
  article { grid-template-columns: minmax(0, 1fr) minmax(min-content, 1fr); gap: 0.5rem }
  article > :global(.sketch) { grid-row: span 2 }
  .jotting, .tear { grid-column: span 2; margin: 0 }
  dt, dd, .jotting, .ground :global(:is(th, td, td:first-child)) { font-size: max(0.8125rem, var(--floor-writing, 0px)) }
}
