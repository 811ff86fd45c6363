@import "stet/look";

@palette { color: #2f6650; gray: warm }

/* Many residents have weaker eyes and hands, so the text and the controls are large. */
:root {
  --font-size: 1.0625rem;
  --spacing: 4.5px;
  --font-heading: "Iowan Old Style", Charter, Georgia, "DejaVu Serif", serif;
}

h2 { font-family: var(--font-heading) }
.alert { max-width: none }
.list small { white-space: normal }
[role=tablist] { flex-wrap: wrap; row-gap: 0 }
.form-dialog { width: 32rem; text-align: start; white-space: normal }
.short-form { max-width: 32rem }
.field-pair { display: grid; grid-template-columns: 1fr 1fr; gap: 1rem; align-items: end }

.welcome { display: grid; gap: 0.75rem; justify-items: center; margin-block: 2rem; text-align: center }
.welcome > * { margin: 0 }
.welcome svg { width: 3rem; height: 3rem; color: var(--primary-text) }
.sign-in { width: 100%; max-width: 24rem; margin-inline: auto }
.signed-out { visibility: hidden }
.sign-in-again { width: 26rem; border: 0; background: none; box-shadow: none }
.sign-in-again[open] { display: grid; gap: 1rem }
.sign-in-again > .row { order: -1 }
.sign-in-again::backdrop { background: var(--background) }
fieldset[name=code] { display: contents }

.two-lines { display: grid; justify-items: start }
:where(.two-lines) small { color: var(--muted-foreground) }
.soon { color: var(--warning); font-weight: 600 }
.overdue { color: var(--destructive); font-weight: 600 }
.with-swatch { display: flex; align-items: center; gap: 0.75rem }

@media print {
  main button:not(th *), [role=tablist] { display: none }
}

@media (width < 40rem) {
  /* A resident's tabs fit on one line. A counselor's scroll, and a shadow shows that there are more. */
  [role=tablist] {
    flex-wrap: nowrap;
    justify-content: space-between;
    column-gap: 0.7rem;
    overflow-x: auto;
    background:
      linear-gradient(to left, var(--background) 50%, #0000) right / 3rem 100% no-repeat local,
      linear-gradient(to left, #8888, #0000) right / 1.25rem 100% no-repeat;
  }

  [role=tab] { font-size: 0.9rem }
  [role=tab][aria-selected=true] { scroll-initial-target: nearest }
  .options li { flex-wrap: wrap }
  .options li > div { flex-basis: calc(100% - 7rem) }
  .options .badge { order: 1 }
}
