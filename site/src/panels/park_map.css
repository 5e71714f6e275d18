svg { width: 100%; border-radius: var(--radius); background: #0b1a1e; stroke-linecap: round }
.path { fill: #30364c }
.wet { fill: #a8652a }
.pool { fill: #132250; stroke: #5a648a; stroke-width: 0.2 }
.landings { stroke: var(--water); stroke-width: 1; opacity: 0.55 }
.mist { stroke: #d5efff }
circle { fill: #fff }
text { fill: var(--muted-foreground); font-size: 1.8px; text-anchor: middle }
.arrow { fill: none; stroke: var(--foreground); stroke-width: 0.25 }
