#tracks {
  flex: 1;
  display: grid;
  grid-template-columns: max-content max-content;
  min-height: 156px; /* The ruler, four lanes and a scroll bar, so that three lanes show in full. */
  overflow: auto;
  isolation: isolate;
  border-block: 1px solid var(--border);
  color: var(--muted-foreground);
  font-size: 12px;
  user-select: none;
  scrollbar-width: thin;
  scroll-padding: 30px 30px 0 130px;
}

.names {
  position: sticky;
  left: 0;
  z-index: 4;
  display: flex;
  flex-direction: column;
  background: var(--panel);
  border-right: 1px solid var(--border);
}
.names > * { display: flex; align-items: center; justify-content: space-between; padding: 0 10px }
.name { color: var(--foreground); font: inherit; min-height: 0; border-radius: 0 }

.corner, .ruler { height: 24px }
.pins { height: 22px; padding: 0 }
.pins :global(#pin-form) { flex: 1; justify-content: start; height: 100%; min-height: 0; padding: 0 10px; color: var(--pin); font: inherit }

/* The margin is for the badges and rings of the cues on the top track. */
.waveform { height: 30px; margin-bottom: 4px }
.pump { height: 56px }

.roll { position: relative }
.ruler {
  position: sticky;
  top: 0;
  z-index: 2;
  background: var(--panel);
  cursor: ew-resize;
  touch-action: none;
  outline-offset: -2px;
}
.ruler span { position: absolute; padding-left: 6px; line-height: 24px; border-left: 1px solid var(--border) }

.playhead { position: absolute; inset-block: 0; z-index: 3; width: 1px; background: #fff; pointer-events: none }
.playhead::before {
  content: "";
  position: absolute;
  left: -5.5px;
  border: 6px solid transparent;
  border-top: 8px solid #fff;
}
