.booth {
  grid-area: booth;
  display: flex;
  align-items: center;
  gap: 1.25rem;
  padding: 0 1rem;
  border-radius: 0.75rem;
  background: var(--panel);
  container-type: size;
}

.booth > :global(figure) { width: 5.5rem }

.captions { display: flex; flex: 1; flex-direction: column; justify-content: flex-end; gap: 0.4rem; max-height: calc(100cqh - 0.5rem); overflow: hidden }

.caption { display: grid; grid-template-columns: 3.5rem 1fr; align-items: baseline; margin: 0; font: 1rem / 1.25 var(--serif) }
.caption b { font: 700 0.6875rem var(--font-sans); letter-spacing: 0.08em; text-transform: uppercase }
.by-win b { color: #b9d8c2 }
.by-sione b { color: #ffab8c }

.captions .caption:not(:last-child) { opacity: 0.65 }
.captions .caption:last-child { font-size: 1.35rem; animation: murmur 0.35s }

@keyframes murmur { from { opacity: 0.3 } }

/* A reversed column opens scrolled to its end, where the latest lines are. */
.transcript { display: flex; flex-direction: column-reverse; max-height: 60dvh; overflow-y: auto }
.transcript > div { display: grid; gap: 0.6rem }

@media (max-width: 66rem) {
  .captions .caption:last-child { font-size: max(1.1rem, var(--floor-caption, 0px)) }
}

@media (max-width: 40rem), (max-height: 32rem) {
  .booth { gap: 0.5rem; padding: 0 0.5rem }
  .booth > :global(figure) { width: 3rem }
  .captions .caption { display: block; font-size: max(0.8125rem, var(--floor-caption-before, 0px)) }
  .captions .caption:last-child { font-size: max(1rem, var(--floor-caption, 0px)) }
}

/* Beside a replay, a phone has room for just the line that's being spoken. */
@container (max-width: 19rem) and (max-height: 14rem) {
  .booth > :global(figure), .captions .caption:not(:last-child) { display: none }
}
