.banner {
  display: flex;
  flex-wrap: wrap;
  align-items: center;
  justify-content: space-between;
  gap: 1rem 3rem;
  padding: clamp(1rem, 3vw, 1.75rem);
  border-radius: calc(var(--radius) + 0.6rem);
  background: var(--selected);
}

h1 { font-size: 2.2rem }
dl { display: flex; flex-wrap: wrap; gap: 0.75rem 2.75rem; margin: 0 }
dt, dd { margin: 0; color: var(--muted-foreground); font-size: 0.95rem }
dt + dd { color: var(--foreground); font: 600 1.45rem / 1.4 var(--font-heading) }

/* On a phone, the heading leaves most of the first screen for what's under it. */
@media screen and (width < 40rem) {
  .banner { display: grid; justify-content: stretch; gap: 0; padding: 0.4rem 0.75rem 0.5rem }
  .banner > .row { flex-wrap: nowrap; justify-content: space-between }
  hgroup, dl > div { display: flex; flex-wrap: wrap; align-items: baseline; gap: 0 0.5rem }
  h1 { font-size: 1.35rem }
  dl { display: block }
  dt, dd { font-size: 0.875rem }
  dt + dd { font: 600 0.95rem / 1.4 var(--font-sans) }
}
