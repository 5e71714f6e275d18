import ../editor

// A slider for a part of the show. `on.slide` previews each value, and the last one is saved.
pub view Slider(label: Str, shown: Str, amount: Int, on.slide: Int, ...input) {
  <label>
    <span>{label}<strong>{shown}</strong></span>
    <input
      type="range"
      aria-label={label}
      aria-valuetext={shown}
      ...
      value={amount}
      on.input={on.slide(value)}
      on.change={editor.commit()}
      on.pointercancel={editor.commit()}
    />
  </label>
}
