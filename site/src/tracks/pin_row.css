#pins { position: relative; height: var(--pins-height); outline: none }

.pin {
  position: absolute;
  z-index: 1;
  width: 28px;
  height: var(--pins-height);
  min-width: 0;
  min-height: 0;
  margin-left: -14px;
  cursor: ew-resize;
  touch-action: none;
  transition: none;
}
.pin::before {
  content: "";
  position: absolute;
  inset: 3px 8px auto;
  height: 12px;
  border-radius: 50% 50% 0;
  background: var(--pin);
  rotate: 45deg;
}
.pin:is(:hover, :focus)::before { background: #fff }

/* The shortest stretch is 72 pixels wide, and its tempo has to fit. */
.stretch { position: absolute; padding-left: 8px; color: var(--pin); font-size: 10px; line-height: 20px; white-space: nowrap }
