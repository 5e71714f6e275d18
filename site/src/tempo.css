.tempo { --gap: 0.35rem }
button { touch-action: manipulation }
button:active { background: var(--water); color: var(--background); transition: none }
input { width: 4rem; text-align: center }
input:invalid { border-color: var(--skipped) }
