.transport { --gap: 0.35rem }
.play { width: 5.6rem }

/* If it grew as the show played, the toolbar could rewrap and move the tracks during a drag. */
.clock { width: 4.2rem; white-space: nowrap; text-align: end; font-variant-numeric: tabular-nums }
