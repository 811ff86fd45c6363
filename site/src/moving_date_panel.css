.picker { align-self: start }
.impacts { padding-bottom: 1rem; border-bottom: 1px solid var(--border) }

ul {
  display: grid;
  grid-template-columns: repeat(auto-fill, minmax(min(19rem, 100%), 1fr));
  gap: 0.6rem 1rem;
  margin: 0.5rem 0 0;
  padding: 0;
}
