.categories { display: grid; gap: 2.75rem; min-width: 0 }
.category { --gap: 0.6rem; scroll-margin-top: 5.5rem }
.category h2 { font-size: 1.5rem }

.offers {
  display: grid;
  grid-template-columns: repeat(auto-fill, minmax(min(14rem, 100%), 1fr));
  gap: 0.9rem;
  margin: 0.3rem 0 0;
  padding: 0;
  list-style: none;
}

.offer {
  --swatch-width: 100%;
  --swatch-height: 6rem;
  position: relative;
  display: flex;
  flex-direction: column;
  gap: 0.2rem;
  padding: 0.7rem;
  border: 1px solid var(--border);
  border-radius: calc(var(--radius) + 0.4rem);
  background: var(--card);
  overflow-wrap: anywhere;
}

.offer h3 { margin-top: 0.5rem; font-size: 1.15rem }
.offer p { margin: 0; font-size: 0.95rem }
.picked { border-color: var(--ring); box-shadow: 0 0 0 2px var(--ring); background: var(--selected) }
.closed { border-style: dashed; background: var(--muted); color: var(--muted-foreground) }
.closed :global(.swatch) { opacity: 0.45 }

.standard {
  position: absolute;
  inset: 1.15rem auto auto 1.15rem;
  padding: 0.05rem 0.6rem;
  border-radius: 1rem;
  background: var(--card);
  font-size: 0.875rem;
  font-weight: 600;
}

.verdict { display: grid; gap: 0.4rem; margin-top: auto; padding-top: 0.6rem }
.verdict strong { display: flex; align-items: center; justify-content: center; gap: 0.4rem; min-height: 2.75rem; color: var(--primary-text) }
.verdict button { min-height: 2.75rem; border: 1.5px solid var(--ring); background: none; color: var(--primary-text); font-weight: 600 }
.verdict button:hover { background: var(--selected) }

/* Otherwise a press that began on a disabled button would count if it were held until the pause ended. */
button:disabled { pointer-events: none }

.choices { display: grid; gap: 2rem; align-items: start }

@media (width >= 62rem) {
  .choices { grid-template-columns: 20rem 1fr }
  .choices :global(.coming-up) { position: sticky; top: 5.5rem; max-height: calc(100dvh - 6.5rem); overflow: auto }
}
