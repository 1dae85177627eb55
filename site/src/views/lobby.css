.billing, .lobby {
  position: absolute;
  display: grid;
  justify-items: center;
  gap: 0.5rem;
  padding: 1rem;
  text-align: center;
}

.billing { inset: 0 0 auto; padding-block: 4cqh 2rem; background: linear-gradient(rgb(22 17 20 / 0.85), transparent) }
.lobby { inset: auto 0 0; padding-top: 2rem; background: linear-gradient(transparent, rgb(22 17 20 / 0.9) 45%) }

h2 { margin: 0; font: 400 clamp(1.4rem, max(4.4cqw, var(--floor-headline, 0px)), 3rem) / 1.1 var(--serif) }
p { margin: 0; color: var(--cream); font-size: 0.9rem }

.venues { display: flex; gap: 0.375rem }
.venues button { padding-inline: min(1rem, 2.2cqw); border-radius: 2rem; background: var(--panel); font-size: max(min(0.875rem, 3.3cqw), var(--floor-venue, 0px)) }
.venues [aria-pressed=true] { border-color: var(--gold); color: var(--gold) }

.primary { padding-inline: 2rem; font-size: 1rem }

@container (max-height: 17rem) {
  .billing { display: none }
  .lobby { gap: 0.3rem; padding: 0.5rem }
  p { font-size: max(0.8rem, var(--floor-blurb, 0px)); line-height: 1.2 }
}
