.music { --gap: 0.1rem; flex-wrap: nowrap; max-width: 100% }
.title { display: flex; align-items: center; gap: 0.35rem; min-width: 0; max-width: 18rem; padding-inline: 0.5rem }
.title span { overflow: hidden; text-overflow: ellipsis; white-space: nowrap }
