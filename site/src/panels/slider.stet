import ../editor

// A slider for a part of the show. `on.slide` previews each value. `on.commit` saves the last, and
// isn't called if that leaves the show as it was.
pub view Slider(label: Str, shown: Str, amount: Int, on.slide: Int, on.commit, ...input) {
  var is_sliding = false

  // The browser sends no change if a slider ends where it began, so each way to let go comes here.
  fn let_go() {
    if not @is_sliding { return }
    @is_sliding = false
    if editor.show == editor.saved_show { editor.drop_draft() } else { on.commit() }
  }

  task drop_drag_on_leaving {
    on_exit(() => if @is_sliding { editor.drop_draft() })
    await until false
  }

  <label>
    <span>{label}<strong>{shown}</strong></span>
    <input
      type="range"
      aria-label={label}
      aria-valuetext={shown}
      ...
      value={amount}
      on.input={
        @is_sliding = true
        on.slide(value)
      }
      on.change={let_go()}
      on.pointerup={let_go()}
      on.pointercancel={let_go()}
      on.blur={let_go()}
    />
  </label>
}
