// The checks on the whole show. Each tab says how many problems it has, even while it's hidden.
import widgets/tabs
import ../editor
import ./breeze_panel { BreezePanel }
import ./pump_panel { PumpPanel }

type Check = pump | breeze

pub view Checks() {
  var shown = Check.pump

  <tabs.Tabs
    id="checks"
    aria-label="Checks"
    items={Check.all}
    selected={@shown}
    on.select={@shown = value}
  >
    view label(check) {
      match check {
        :pump => <Title text="Pump" count={editor.plan.shortfalls.size} problem="short"/>
        :breeze => <Title text="Breeze" count={editor.wet_paths.size} problem="wet"/>
      }
    }
  </tabs.Tabs>
  <tabs.Panel id="checks" class="check">
    match @shown {
      :pump => <PumpPanel/>
      :breeze => <BreezePanel/>
    }
  </tabs.Panel>
}

view Title(text: Str, count: Int, problem: Str) {
  "{text} "
  if count > 0 { <span class="badge warning">"{count} {problem}"</span> }
}
