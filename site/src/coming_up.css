aside {
  display: grid;
  gap: 1rem;
  justify-items: start;
  padding: 1.1rem;
  border: 1px solid var(--border);
  border-radius: calc(var(--radius) + 0.4rem);
  background: var(--muted);
}

ol { display: grid; gap: 1rem; margin: 0; padding: 0; list-style: none }
li { display: flex; gap: 0.8rem; align-items: start }
a { font-weight: 600 }

/* A page from a tear-off calendar. */
.leaf {
  flex: none;
  width: 3.1rem;
  overflow: hidden;
  border: 1px solid var(--border);
  border-radius: var(--radius);
  background: var(--card);
  text-align: center;
}

.leaf div { background: var(--primary); color: var(--primary-foreground); font-size: 0.85rem }
.leaf b { font: 600 1.4rem / 1.5 var(--font-heading) }
.urgent .leaf div { background: var(--warning); color: var(--background) }
.urgent .when { color: var(--warning); font-weight: 600 }
