.stage { position: relative; height: 100%; background: #050818; overflow: hidden }
canvas { position: absolute; inset: 0; width: 100%; height: 100% }

.gauge {
  position: absolute;
  inset: 0.3rem 0.3rem auto auto;
  display: flex;
  align-items: center;
  gap: 0.5rem;
  margin: 0;
  padding: 0.1rem 0.6rem;
  border-radius: 1rem;
  background: #050818b0;
  color: var(--muted-foreground);
  font-size: 0.75rem;
  font-variant-numeric: tabular-nums;
}
.gauge > :last-child { min-width: 7.5rem; text-align: end }
.level { width: 4rem; height: 5px; border-radius: 3px; background: #ffffff24; overflow: hidden }
.level span { display: block; height: 100%; background: var(--water) }
.sagging { color: var(--short); --water: var(--short) }
