button { touch-action: manipulation }
form { gap: 0.5rem; font-size: var(--font-size) }
.fields { display: grid; grid-template-columns: 1fr 1fr; gap: 0.5rem }
input { width: 100% }

/* The buttons stay where they are as the words change. */
p { min-height: 3lh; margin: 0; font-size: 0.8rem }
