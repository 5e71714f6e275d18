// The checks on the whole show.
import ./pump_panel { PumpPanel }

pub view Checks() {
  <div class="check"><PumpPanel/></div>
}
