.booth {
  grid-area: booth;
  display: flex;
  align-items: center;
  gap: 1.25rem;
  padding: 0 1rem;
  border-radius: 0.75rem;
  background: var(--panel);
  container-type: size;
}

.booth > :global(figure) { width: 5.5rem }

.captions { display: flex; flex: 1; flex-direction: column; justify-content: flex-end; gap: 0.4rem; max-height: calc(100cqh - 0.5rem); overflow: hidden }

.caption { display: grid; grid-template-columns: 3.5rem 1fr; align-items: baseline; margin: 0; font: 1rem / 1.25 var(--serif) }
.caption b { font: 700 0.6875rem var(--font-sans); letter-spacing: 0.08em; text-transform: uppercase }
.by-win b { color: #b9d8c2 }
.by-sione b { color: #ffab8c }

.captions .caption:not(:last-child) { opacity: 0.65 }
.captions .caption:last-child { font-size: 1.35rem; animation: murmur 0.35s }

@keyframes murmur { from { opacity: 0.3 } }

/* A reversed column opens scrolled to its end, where the latest lines are. */
.transcript { display: flex; flex-direction: column-reverse; max-height: 60dvh; overflow-y: auto }
.transcript > div { display: grid; gap: 0.6rem }

/* A larger font mustn't take a caption below the size that a 16px font gives it in this window. */
.caption { --least: 16px }
.caption:last-child { --least: 21.6px }
@media (max-width: 1056px) { .caption:last-child { --least: 17.6px } }
@media (max-width: 640px), (max-height: 512px) { .captions .caption { --least: 0px } }

@media (max-width: 66rem) {
  .captions .caption:last-child { font-size: max(1.1rem, var(--least)) }
}

@media (max-width: 40rem), (max-height: 32rem) {
  .booth { gap: 0.5rem; padding: 0 0.5rem }
  .booth > :global(figure) { width: 3rem }
  .captions .caption { display: block; font-size: max(0.8125rem, var(--least)) }
  .captions .caption:last-child { font-size: max(1rem, var(--least)) }
}

@media (max-height: 32rem) and ((min-width: 34rem) or ((min-width: 544px) and (min-aspect-ratio: 34 / 22.5))) {
  .booth { display: grid; grid-template: auto minmax(0, 1fr) / 1fr 1fr; justify-items: center; padding: 0.75rem }
  .captions { grid-area: 2 / span 2; justify-self: stretch; max-height: 100% }
}

/* Beside a replay, a phone has room for just the line that's being spoken. */
@container (max-width: 19rem) and (max-height: 14rem) {
  .booth > :global(figure), .captions .caption:not(:last-child) { display: none }
}
