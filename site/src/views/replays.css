.inset {
  grid-area: replay;
  position: relative;
  overflow: hidden;
  border: 2px solid var(--gold);
  border-radius: 0.75rem;
}

.bug.replay b { background: var(--gold); color: var(--night) }
.inset .bug { inset: auto auto 0 0; border-radius: 0 0.375rem 0 0; font-size: 0.6875rem }
.inset .bug > * { padding: 0.05rem 0.3rem }

.skip { position: absolute; right: 0.75rem; bottom: 0.75rem; display: flex; gap: 0.5rem }
.skip button { background: var(--panel) }

@media (prefers-reduced-motion: no-preference) {
  .inset { animation: fade-in 0.4s ease-out }
}

@keyframes fade-in { from { opacity: 0 } }
