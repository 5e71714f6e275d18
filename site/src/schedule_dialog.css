/* It hangs from the top, so that the fields stay where they are as typing changes its height. */
.schedule { width: min(76rem, 100vw - 1rem); max-width: none; margin-top: 1rem }
header { display: flex; flex-wrap: wrap; align-items: center; gap: 0.5rem }
h2 { margin: 0 auto 0 0 }

.choice { display: flex; flex-wrap: wrap; align-items: start; gap: 0.5rem 0.75rem }
.choice input { width: 5rem }
.summary { flex: 1 1 20rem; align-self: end; margin: 0; color: var(--muted-foreground) }
.summary.refused { color: var(--skipped) }

.cuts { border: none }
.cuts summary { width: fit-content; padding: 0 }
.cuts ul { margin: 0.25rem 0 0 }
