// The controls for playing the show.
import icons { Icon }
import ./player
import ./rules/units
import ./sound { SoundButtons }

pub view Transport() {
  <div class="row transport">
    <button
      class="ghost icon"
      aria-label="Back to the start"
      data-tip="Back to the start"
      on.click={player.seek(0)}
    >
      <Icon name={icons.skip_back}/>
    </button>
    <button class="primary play" on.click={player.toggle()}>
      if player.is_playing {
        <Icon name={icons.pause}/> "Pause"
      } else {
        <Icon name={icons.play}/> "Play"
      }
    </button>
    <SoundButtons/>
    <span class="clock" role="timer">"{units.seconds(player.time)} s"</span>
  </div>
}
