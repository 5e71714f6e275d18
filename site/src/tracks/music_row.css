#music { height: var(--music-height); margin-bottom: var(--badge-room); background: #00000030 }
svg { display: block; width: 100%; height: 100% }
path { stroke: #8e9bc8 }
p { position: sticky; left: var(--names-width); width: fit-content; margin: 0; padding-inline: 6px; line-height: var(--music-height); white-space: nowrap }
