.transport { --gap: 0.35rem }
.play { width: 5.6rem }
.clock { min-width: 4.2rem; text-align: end; font-variant-numeric: tabular-nums }
