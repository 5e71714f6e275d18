label { gap: 0.1rem }
span { display: flex; justify-content: space-between; color: var(--muted-foreground); font-weight: normal }
strong { color: var(--foreground); font-variant-numeric: tabular-nums }
input { width: 100%; margin: 0; min-height: 1.4rem }
