// Shows where a selector's specificity comes from, and how it fares against a rival's.
import ../rules/remarks
import ../rules/selector { Column, Selector }
import ../rules/spans { span_of }
import ../rules/specificity { compare, points_of, score, total }
import ../state/bench
import ./mistake { Mistake }
import ./notices { UnreadRules }

pub view Scoreboard(selector: Selector) {
  <section id="specificity" class="panel" aria-label="Specificity">
    <hgroup>
      <h2>"Specificity"</h2>
      <p>
        "When two rules set the same property, their columns are compared from the left, and the first difference decides. Inline styles, cascade layers and !important are settled before that."
      </p>
    </hgroup>
    <div class="sides">
      <div class="side yours">
        <div class="name">"Yours" <code>{selector.source}</code></div>
        <Score selector={selector}/>
      </div>
      <div class="side rival">
        <label class="name">
          "Rival"
          <input
            placeholder="Paste a rule that might be overriding yours"
            autocomplete="off"
            autocapitalize="off"
            spellcheck="false"
            value={bench.rival}
            on.input={bench.set_rival(value)}
          />
        </label>
        match bench.rivals {
          :blank => <p class="vacant">
            "If your selector matches and still has no effect, another rule may be winning."
          </p>
          :broken(error) => <Mistake text={bench.rival} error={error}/>
          :list(selectors) => {
            <UnreadRules text={bench.rival} selectors={selectors}/>
            for index, rival in selectors key index {
              <Contest yours={selector} rival={rival} is_named={selectors.size > 1}/>
              if bench.selectors.size > 1 or selectors.size > 1 {
                <Scope yours={selector} rival={rival}/>
              }
            }
          }
        }
      </div>
    </div>
  </section>
}

view Contest(yours: Selector, rival: Selector, is_named: Bool) {
  (mine, theirs) = (span_of(yours), span_of(rival))
  deciding: Column? = match compare(mine.least, theirs.least) {
    _ if not (mine.is_exact() and theirs.is_exact()) => none
    :wins(column) | :loses(column) => column
    :ties => none
  }

  if is_named { <code>{rival.source}</code> }
  <Score selector={rival} deciding={deciding}/>
  <p class="outcome">{remarks.on_rival(mine, theirs)}</p>
}

// A list counts as the heaviest of its selectors that match, which needn't be either of these.
view Scope(yours: Selector, rival: Selector) {
  <p class="scope">
    "This compares only "<code>{yours.source}</code>" with the rival "<code>{rival.source}</code>
    ", the two selectors shown. Another in the list may change the outcome."
  </p>
}

view Score(selector: Selector, deciding: Column? = none) {
  points = points_of(selector)

  <dl>
    for column in Column.all {
      <div data-column={column.name} class.deciding={deciding == column}>
        <dt><b>{remarks.column_name(column)}</b><small>{also_counted(column)}</small></dt>
        <dd class="count">{total(points).count(column)}</dd>
        <dd class="points">
          for index, point in points if point.column == column key index {
            <code>{point.source}</code>
          }
        </dd>
      </div>
    }
  </dl>
  for index, remark in remarks.on_score(selector) key index {
    <p class="remark"><code>{remark.source}</code>" {remark.words}"</p>
  }
}

table also_counted(column: Column) -> Str {
  :ids     => "and nothing else"
  :classes => "attributes, pseudo-classes"
  :types   => "and pseudo-elements"
}

// The score in brief, which leads to the scoreboard.
pub view ScoreLink(selector: Selector) {
  counts = score(selector)

  <a class="score-link" href="#specificity" aria-label="Specificity {counts.label()}">
    "Specificity"
    for column in Column.all { <b data-column={column.name}>{counts.count(column)}</b> }
  </a>
}
