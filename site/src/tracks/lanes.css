#lanes {
  position: relative;
  background: repeating-linear-gradient(#ffffff06 0 var(--lane-height), transparent 0 calc(2 * var(--lane-height)));
  isolation: isolate;
  cursor: crosshair;
  outline: none;
}

svg { display: block; width: 100%; height: 100%; pointer-events: none }
.lead-in { fill: #00000040 }
.beats { stroke: #ffffff0c }
.bars { stroke: #ffffff1c }
.rise { fill: none; stroke: currentColor; opacity: 0.55 }
.valve { stroke: currentColor; stroke-width: 4 }
.link { stroke: currentColor; stroke-width: 2; opacity: 0.6 }
circle { fill: currentColor; stroke: transparent; stroke-width: 8; pointer-events: all; cursor: grab }
circle.short { stroke: var(--short); stroke-width: 3; fill: var(--background) }

.cue {
  position: absolute;
  display: block;
  box-sizing: content-box;
  width: 20px;
  height: 18px;
  min-width: 0;
  min-height: 0;
  margin: -9px -10px;
  border-radius: 9px;
  color: #0a1020;
  font: bold 11px/18px var(--font-sans);
  text-align: center;
  white-space: nowrap;
  cursor: grab;
  touch-action: none;
  transition: none;
}
.cue small { color: inherit; font-size: 8px; line-height: 1 }

/* A cue that falls short has a badge as well as a ring, so that color isn't the only sign. */
.cue.short { box-shadow: 0 0 0 1px var(--background), 0 0 0 3px var(--short) }
.cue.short::after {
  content: "!";
  position: absolute;
  inset: -4px -11px auto auto;
  width: 12px;
  border-radius: 50%;
  background: var(--short);
  font-size: 10px;
  line-height: 12px;
}

.cue[aria-pressed="true"] { outline: 2px solid #fff; outline-offset: 2px }

/* A plume is long enough to hide other cues, so they go on top of it. */
.cue:not(.plume) { z-index: 2 }

.grip {
  position: absolute;
  z-index: 1;
  width: 14px;
  height: 22px;
  margin: -11px 0 0 6px;
  cursor: ew-resize;
  touch-action: none;
}
.grip::after { content: ""; position: absolute; inset: 4px 2px 4px 9px; border-radius: 2px; background: #ffffff50 }
.grip.free { width: 28px; margin-left: -8px; cursor: move }
.grip.free::after { left: 17px; right: 8px }
.grip:hover::after { background: #fff }
