/* The sizes that are CSS variables come from scale.stet, but for --badge-room. */
#tracks {
  --badge-room: 4px; /* Above the top track, for the badges and rings of its cues. */
  flex: 1;
  display: grid;
  grid-template-columns: max-content max-content;
  /* The ruler, four lanes and a scroll bar, so that three lanes show in full. */
  min-height: calc(var(--ruler-height) + 4 * var(--lane-height) + 12px);
  overflow: auto;
  isolation: isolate;
  border-block: 1px solid var(--border);
  color: var(--muted-foreground);
  font-size: 12px;
  user-select: none;
  scrollbar-width: thin;
  scroll-padding: 30px 30px 0 calc(var(--names-width) + 30px);
}

/* The names stay at the left, and cover that much of the tracks. */
.names {
  position: sticky;
  left: 0;
  width: var(--names-width);
  z-index: 4;
  display: flex;
  flex-direction: column;
  background: var(--panel);
  border-right: 1px solid var(--border);
}
.names > * { display: flex; align-items: center; justify-content: space-between; padding: 0 10px }
.name { height: var(--lane-height); color: var(--foreground); font: inherit; min-height: 0; border-radius: 0 }

.corner, .ruler { height: var(--ruler-height) }
.pins { height: var(--pins-height); padding: 0 }
.pins :global(#pin-form) { flex: 1; justify-content: start; height: 100%; min-height: 0; padding: 0 10px; color: var(--pin); font: inherit }
.waveform { height: var(--music-height); margin-bottom: var(--badge-room) }
.pump { height: var(--graph-height) }

.roll { position: relative }
.ruler {
  position: sticky;
  top: 0;
  z-index: 2;
  background: var(--panel);
  cursor: ew-resize;
  touch-action: none;
  outline-offset: -2px;
}
.ruler span { position: absolute; padding-left: 6px; line-height: var(--ruler-height); border-left: 1px solid var(--border) }

.playhead { position: absolute; inset-block: 0; z-index: 3; width: 1px; background: #fff; pointer-events: none }
.playhead::before {
  content: "";
  position: absolute;
  left: -5.5px;
  border: 6px solid transparent;
  border-top: 8px solid #fff;
}
