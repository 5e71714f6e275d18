svg { display: block; width: 100%; height: var(--graph-height); background: #00000030 }
.delivered { fill: var(--water); opacity: 0.5 }
.unmet { fill: var(--short) }
.capacity { stroke: var(--muted-foreground); stroke-dasharray: 3 4 }
text { fill: var(--muted-foreground); font-size: 10px }
