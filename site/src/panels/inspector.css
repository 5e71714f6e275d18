/* It has room for most cues, so the list below seldom moves when one is selected. */
section { display: grid; align-content: space-between; min-height: 23.6rem; gap: 0.6rem; padding: 0.75rem 1rem; border-bottom: 1px solid var(--border) }
header { display: flex; align-items: center; justify-content: space-between; gap: 0.5rem; min-height: 2.3rem }
h2 { margin: 0; font-size: 0.9rem; line-height: 1.25 }
p { margin: 0 }

.lights { display: flex; align-items: center; gap: 0.6rem }
.lights span { margin-inline-end: auto }
.lights button { width: 1.5rem; height: 1.5rem; min-height: 0; border-radius: 50% }
.lights [aria-pressed="true"] { box-shadow: 0 0 0 2px var(--panel), 0 0 0 4px #fff }

.times { display: block; margin: 0.2rem 0 0; padding: 0.4rem 0.7rem; border-radius: var(--radius); background: var(--background) }
.times div { display: flex; justify-content: space-between }
.times div:last-child { margin-top: 0.2rem; padding-top: 0.2rem; border-top: 1px solid var(--border) }
.times div:first-child { color: var(--water); font-weight: bold }
.times :is(dt, dd) { margin: 0; color: inherit; font: inherit; font-variant-numeric: tabular-nums }

/* A sweep can have nine, which would push the checks out of sight. */
.shortfalls { display: grid; gap: 0.2rem; max-height: 4.7rem; overflow-y: auto; scrollbar-width: thin }
.shortfall { color: var(--short); font-size: 0.8rem }

.diagram { width: 100%; max-width: 22rem; margin-top: 0.2rem; border-radius: var(--radius); background: var(--background) }
.diagram path { fill: none; stroke: var(--water) }
.diagram .beat { stroke: var(--muted-foreground); stroke-dasharray: 3 3 }
.diagram circle { fill: var(--water) }
.diagram text { fill: var(--muted-foreground); font-size: 11px }

.actions { --gap: 0.35rem }
.actions button { flex: 1 }
