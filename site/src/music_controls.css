.music { --gap: 0.1rem; flex-wrap: nowrap; max-width: 100% }
.title { display: flex; align-items: center; gap: 0.35rem; min-width: 0; max-width: 15rem; padding-inline: 0.5rem }
.title span { overflow: hidden; text-overflow: ellipsis; white-space: nowrap }

/* On a phone it has a row to itself, so that Undo doesn't move as the music's name changes. */
@media (width < 600px) { .music { flex-basis: 100% } }
