input { width: 13rem; background: transparent }
input:not(:hover, :focus) { border-color: var(--border) }
