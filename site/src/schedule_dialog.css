.schedule { width: min(76rem, 100vw - 1rem); max-width: none }
header { display: flex; flex-wrap: wrap; align-items: center; gap: 0.5rem }
h2 { margin: 0 auto 0 0 }

.choice { display: flex; flex-wrap: wrap; align-items: end; gap: 0.5rem 0.75rem }
.choice input { width: 5rem }
.summary { flex: 1 1 20rem; margin: 0; color: var(--muted-foreground) }
.summary.refused { color: var(--skipped) }
.cuts, .cuts ul, .pause { margin: 0 }
