import ./state/bench
import ./views/blueprint { Blueprint }
import ./views/sample_panel { SamplePanel }
import ./views/scoreboard { Scoreboard }

view Page() {
  <main>
    <header>
      <h1>"Selector Taken Apart"</h1>
      <p>"See the exact step at which a style rule stops matching."</p>
    </header>
    <Blueprint/>
    <SamplePanel/>
    if bench.selector is some(selector) { <Scoreboard selector={selector}/> }
  </main>
}
