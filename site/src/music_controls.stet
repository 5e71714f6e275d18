// The music's name, and the ways to choose, change and remove it.
import icons { Icon }
import uploads
import ./music

pub view MusicControls() {
  <div class="row music" role="group" aria-label="Music">
    if music.name is some(name) {
      <span class="title" class.warning={music.is_missing} role="status" title={name}>
        <Icon name={if music.is_missing { icons.triangle_alert } else { icons.music }}/>
        <span>
          if music.is_missing { "Missing music: {name}" } else { {name} }
        </span>
      </span>
    }
    <uploads.FileButton
      class="ghost"
      accept="audio/*"
      multiple={false}
      aria-busy={music.choose.running}
      on.files={for file in value { music.choose(file) }}
    >
      if music.name is none {
        <Icon name={icons.music}/> "Choose music…"
      } else if music.is_missing {
        "Choose it…"
      } else {
        "Change…"
      }
    </uploads.FileButton>
    if music.name is not none {
      <button
        class="ghost icon"
        aria-label="Remove the music"
        data-tip="Remove the music"
        on.click={music.remove()}
      >
        <Icon name={icons.x}/>
      </button>
    }
  </div>
}
