.results {
  position: absolute;
  inset: auto 0.75rem 0.75rem;
  display: grid;
  justify-items: center;
  gap: 0.6rem;
  max-width: 44rem;
  max-height: calc(100cqh - 1.5rem);
  overflow-y: auto;
  margin: 0 auto;
  padding: 1rem;
  border-radius: 0.75rem;
  background: rgb(22 17 20 / 0.92);
  text-align: center;
}

h2 { margin: 0; color: var(--gold); font: 400 clamp(1.5rem, 4cqw, 2.25rem) / 1.1 var(--serif) }
p { margin: 0; color: var(--faint); font-size: 0.9rem }

ul { display: grid; grid-template-columns: repeat(auto-fit, minmax(12.5rem, 1fr)); gap: 0.375rem; width: 100%; margin: 0; padding: 0; list-style: none }
li { margin: 0 }
li button { justify-content: start; width: 100% }
small { margin-left: auto; color: var(--gold) }
