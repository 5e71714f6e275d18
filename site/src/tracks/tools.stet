// The choice of what to place, and a key to the tracks.
import icons { Icon }
import ../brush
import ../rules/cue { Kind }

pub view Tools() {
  <div class="segmented" role="group" aria-label="What to place">
    for kind in Kind.all {
      <button aria-pressed={brush.kind == kind} on.click={brush.choose_kind(kind)}>
        match kind {
          :burst => <Icon name={icons.sparkle}/>
          :sweep => <Icon name={icons.chevrons_right}/>
          :plume => <Icon name={icons.arrow_up_from_line}/>
        }
        {kind.label}
      </button>
    }
  </div>
}

table hint(kind: Kind) -> Str {
  :burst => "Click a track where a burst should peak."
  :sweep => "Drag across the tracks, from a sweep's first peak to its last."
  :plume => "Drag along a track for as long as a plume should stand."
}

pub view Legend() {
  <p class="legend">
    <span class="hint">{hint(brush.kind)}</span>
    <span><svg viewBox="0 0 18 12"><path d="M0 9H18" stroke-width="4"/></svg>"Valve open"</span>
    <span><svg viewBox="0 0 18 12"><path d="M0 12Q9 1 18 1" fill="none"/></svg>"Water rising"</span>
    <span><svg viewBox="0 0 18 12"><circle cx="11" cy="6" r="5"/></svg>"Peak, in meters"</span>
  </p>
}
