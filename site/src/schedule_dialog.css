.schedule { width: min(76rem, 100vw - 1rem); max-width: none }
header { display: flex; flex-wrap: wrap; align-items: center; gap: 0.5rem }
h2 { margin: 0 auto 0 0 }
