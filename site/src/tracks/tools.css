.legend {
  display: flex;
  flex-wrap: wrap;
  gap: 0 1rem;
  margin: 0;
  padding: 0.2rem 0.75rem;
  color: var(--muted-foreground);
  font-size: 0.75rem;
}
.legend span { display: flex; align-items: center; gap: 0.35rem }
.legend svg { width: 18px; fill: var(--water); stroke: var(--water) }
.hint { margin-inline-end: auto; color: var(--foreground) }
