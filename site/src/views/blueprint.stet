// The panel at the top, where a selector is typed and drawn.
import widgets/tabs
import ../rules/reading
import ../rules/refusal { may_be_dropped }
import ../rules/remarks
import ../rules/selector { Selector }
import ../state/bench
import ../state/tour
import ./diagram { Diagram }
import ./mistake { Mistake }
import ./notices { UnreadRules }
import ./scoreboard { ScoreLink }
import ./stepper { Stepper }

pub view Blueprint() {
  <section class="blueprint dark" aria-label="The selector and its parts">
    <div class="entry">
      <label for="selector">"Selector"</label>
      <input
        id="selector"
        placeholder="Paste a selector or a whole rule"
        autocomplete="off"
        autocapitalize="off"
        spellcheck="false"
        value={bench.text}
        on.input={bench.set_text(value)}
      />
      if bench.selector is some(selector) { <ScoreLink selector={selector}/> }
    </div>
    if bench.parsed is :broken(error) {
      <Mistake text={bench.text} error={error}/>
    } else if bench.selector is some(selector) {
      <UnreadRules text={bench.text} selectors={bench.selectors}/>
      if bench.selectors.size > 1 {
        <SelectorTabs/>
        <tabs.Panel id="selectors"><Drawing selector={selector}/></tabs.Panel>
      } else {
        <Drawing selector={selector}/>
      }
    } else {
      <p class="sentence">"Type a selector, and its parts will be laid out here."</p>
    }
  </section>
}

view SelectorTabs() {
  <tabs.Tabs
    id="selectors"
    aria-label="The selectors in the list"
    items={List.filled_by(bench.selectors.size, index => Int(index))}
    selected={bench.index}
    on.select={bench.choose(value)}
  >
    view label(index) {
      if bench.selectors.get(index) is some(selector) {
        <code class="choice">{selector.source}</code>
      }
    }
  </tabs.Tabs>
}

view Drawing(selector: Selector) {
  <div class="drawing">
    <p class="sentence">{reading.sentence(selector)}</p>
    <Diagram selector={selector}/>
    if tour.walk is some(walk) { <Stepper walk={walk}/> }
    <Doubts selector={selector}/>
  </div>
}

view Doubts(selector: Selector) {
  for index, doubt in remarks.doubts(selector) key index {
    <p class="doubt"><b><code>{doubt.source}</code>" is undecided."</b>" {doubt.words}"</p>
  }
  for index, other in bench.selectors
      if index != bench.index and may_be_dropped([other])
      key index {
    <p class="doubt">
      <b><code>{other.source}</code>" may be invalid."</b>
      " If a browser rejects that selector, it drops every other in the list too."
    </p>
  }
}
