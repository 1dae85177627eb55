.inset {
  position: absolute;
  right: 0.75rem;
  bottom: 0.75rem;
  width: max(37cqw, 11.5rem);
  max-height: 60cqh;
  aspect-ratio: 5 / 4;
  overflow: hidden;
  border: 2px solid var(--gold);
  border-radius: 0.5rem;
  box-shadow: 0 0.5rem 2rem rgb(0 0 0 / 0.6);
  pointer-events: none;
}

.inset.left { right: auto; left: 0.75rem }

.bug.replay b { background: var(--gold); color: var(--night) }
.inset .bug { inset: auto auto 0 0; border-radius: 0 0.375rem 0 0; font-size: 0.6875rem }
.inset .bug > * { padding: 0.05rem 0.4rem }

.skip { position: absolute; right: 0.75rem; bottom: 0.75rem; display: flex; gap: 0.5rem }
.skip button { background: var(--panel) }

@media (prefers-reduced-motion: no-preference) {
  .inset { animation: slide-in 0.4s ease-out }
}

@keyframes slide-in { from { translate: 0 110% } }
