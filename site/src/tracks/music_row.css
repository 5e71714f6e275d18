#music { height: 30px; margin-bottom: 4px; background: #00000030 }
svg { display: block; width: 100%; height: 100% }
path { stroke: #8e9bc8 }
p { position: sticky; left: 100px; width: fit-content; margin: 0; padding-inline: 6px; line-height: 30px; white-space: nowrap }
