import widgets/shortcuts
import ./state/bench
import ./state/tour
import ./views/blueprint { Blueprint }
import ./views/inspector { Inspector }
import ./views/sample_panel { SamplePanel }
import ./views/scoreboard { Scoreboard }

// Each id is how far its key moves through the steps.
const moves = [
  shortcuts.Command { id: 1, label: "Next step", keys: "left" },
  shortcuts.Command { id: -1, label: "Previous step", keys: "right" },
]

view Page() {
  var listener = shortcuts.Listener()

  <main
    on.keydown={if @listener.press(event, moves) is some(move) { tour.go_to(tour.taken + move) }}
  >
    <header>
      <h1>"Selector Taken Apart"</h1>
      <p>"See the exact step at which a style rule stops matching."</p>
    </header>
    <Blueprint/>
    <div class="trial"><SamplePanel/><Inspector/></div>
    if bench.selector is some(selector) { <Scoreboard selector={selector}/> }
  </main>
}
