import widgets/shortcuts
import widgets/toasts
import ./state/bench
import ./state/tour
import ./views/blueprint { Blueprint }
import ./views/inspector { Inspector }
import ./views/masthead { Masthead }
import ./views/sample_panel { SamplePanel }
import ./views/scoreboard { Scoreboard }
import ./views/sheet_panel { SheetPanel }
import ./views/winners { Winners }

// Each id is how far its key moves through the steps.
const moves = [
  shortcuts.Command { id: 1, label: "Next step", keys: "left" },
  shortcuts.Command { id: -1, label: "Previous step", keys: "right" },
]

view Page() {
  var listener = shortcuts.Listener()

  <main
    on.keydown={if @listener.press(event, moves) is some(move) { tour.go_to(tour.taken + move) }}
  >
    <Masthead/>
    <Blueprint/>
    <div class="trial">
      <div><SamplePanel/><SheetPanel/></div>
      <div><Inspector/><Winners/></div>
    </div>
    if bench.selector is some(selector) { <Scoreboard selector={selector}/> }
    <toasts.ToastList/>
  </main>
}
