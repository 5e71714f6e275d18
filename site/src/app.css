.app {
  display: grid;
  grid-template: auto minmax(0, 1fr) / minmax(0, 1fr) auto;
  height: 100dvh;
}

.desk { display: flex; flex-direction: column; height: 100% }
.toolbar {
  display: flex;
  flex-wrap: wrap;
  align-items: center;
  justify-content: space-between;
  gap: 0.4rem 1rem;
  padding: 0.4rem 0.75rem;
}

aside { width: 20rem; overflow-y: auto; background: var(--panel); border-inline-start: 1px solid var(--border); scrollbar-width: thin }

.one-column { display: block; height: auto }
.one-column aside { width: auto; border: none }
.preview { height: calc(36vw + 2.5rem) }

/* A window that's this wide has one column only because it's short. */
@media (width >= 860px) { .preview { height: 50dvh } }
