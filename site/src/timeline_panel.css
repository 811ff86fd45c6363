.timeline { --swatch-width: 1.5rem; --swatch-height: 1.5rem; display: grid; gap: 0.45rem }
h2 { margin-top: 1rem; font-size: 1.15rem }
.axis + h2 { margin-top: 0 }

.legend { display: flex; flex-wrap: wrap; gap: 0.25rem 1.5rem; margin-bottom: 1rem }
.legend span, .name { display: flex; align-items: center; gap: 0.6rem }
.legend i { width: 1.75rem; height: 0.9rem; border: 0; border-radius: 0.3rem }

.line { display: grid; grid-template-columns: 13rem 1fr 16rem; gap: 0.2rem 1rem; align-items: center }
.line p { color: var(--muted-foreground); font-size: 0.95rem }
.selected .name, .selected p { color: var(--foreground); font-weight: 600 }
.axis div { grid-column: 2; display: flex; justify-content: space-between; font-weight: 600 }

.track {
  height: 1.15rem;
  border-inline-end: 3px solid var(--foreground);
  background: repeating-linear-gradient(135deg, var(--accent) 0 4px, var(--muted) 4px 8px);
  print-color-adjust: exact;
}

.bare { background: var(--muted) }
.bar { height: 100%; border-radius: 0 0.3rem 0.3rem 0; background: var(--chart-1) }
.ordered { background: var(--chart-2) }
.late { background: var(--destructive) }

@media (width < 55rem) {
  .line { grid-template-columns: 1fr auto }
  .line .track, .axis div { grid-area: 2 / 1 / 3 / 3 }
}
