header {
  grid-column: 1 / -1;
  display: flex;
  flex-wrap: wrap;
  align-items: center;
  gap: 0.35rem;
  padding: 0.4rem 0.75rem;
  border-bottom: 1px solid var(--border);
}
h1 { display: flex; align-items: center; gap: 0.5rem; margin: 0 0.75rem 0 0; font: 1.2rem Georgia, serif }
h1 :global(svg) { color: var(--water) }
.unreadable { flex-basis: 100%; margin: 0 }
.undo { display: flex; margin-inline-start: auto }
