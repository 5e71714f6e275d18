input { flex: 1 1 9rem; width: 9rem; max-width: 14rem; background: transparent }
input:not(:hover, :focus) { border-color: var(--border) }
h2 { overflow-wrap: anywhere }
