// Shows which declaration wins each property of the picked element, and why the others lose.
import ../rules/labels { name_of }
import ../rules/notices { Fate }
import ../rules/rulings { Card, card_at, card_of, entry_at }
import ../state/sample
import ../state/styles
import ../rules/plain_text { shortened }

// A long list is drawn this many at a time, so that a large sheet doesn't slow the page.
const rows_at_a_time = 30
const items_at_a_time = 6

pub view Winners() {
  <section class="panel" id="winners" aria-label="Which declaration wins">
    <header>
      if sample.tree is some(tree) and styles.outcome is some(outcome) {
        <h2>"What wins on "<code>{name_of(tree.element(outcome.at))}</code></h2>
        if rulings.about_yours(outcome, styles.yours) is some(words) {
          <p class="about-yours">{words}</p>
        }
      } else {
        <h2>"What wins"</h2>
        <p>"Click an element to see which declaration wins each of its properties."</p>
      }
      <ScreenWidth/>
    </header>
    for fate in Fate.all { <Notices fate={fate}/> }
    if styles.outcome is some(outcome) {
      <Properties names={outcome.rows.map(row => row.longhands[0])} key={outcome.at}/>
    }
    <p class="caveat">
      "Values aren’t checked. Inherited styles and the browser’s own aren’t counted."
    </p>
  </section>
}

view ScreenWidth() {
  is_refused = styles.width is none and not styles.width_text.is_blank()

  <div class="screen">
    <label for="width">"Screen width"</label>
    <span class="input">
      <input
        id="width"
        inputmode="numeric"
        autocomplete="off"
        aria-describedby="about-width"
        aria-invalid={is_refused}
        value={styles.width_text}
        on.input={styles.set_width(value)}
      />
      <span>"px"</span>
    </span>
    <p id="about-width" role="status" class.notice={is_refused}>
      if styles.width is some(width) {
        "The sample is taken to be on a screen {width.with_noun("pixel", "pixels")} wide."
      } else if is_refused {
        "The screen’s width isn’t being used. It has to be a whole number from 1 to 100,000, in digits only."
      } else {
        "Give one in CSS pixels to settle @media."
      }
    </p>
  </div>
}

view Notices(fate: Fate) {
  var shown = items_at_a_time

  listed = styles.notices.filter(notice => notice.fate == fate)

  if listed.is_empty() { return }

  <div class={fate.class_name} role="status">
    <b>{fate.heading}</b>
    <ul>
      for index, notice in listed[..min(@shown, listed.size)] key index {
        <li>
          <code>{notice.excerpt}</code>" "<span class="origin">{notice.place.label()}</span>
          <small>{notice.reason}</small>
        </li>
      }
    </ul>
    <More shown={edit @shown} total={listed.size} noun={fate.noun}/>
  </div>
}

view Properties(names: [Text]) {
  var shown = rows_at_a_time

  if names.is_empty() {
    <p class="nothing">"Nothing that was read sets a property on it."</p>
  }
  for index, name in names[..min(@shown, names.size)] key name { <Property index={index}/> }
  <More shown={edit @shown} total={names.size} noun="properties"/>
}

// The outcome isn't a parameter, since each row would compare all of it with the last one.
view Property(index: Size) {
  var threats_shown = items_at_a_time
  var losers_shown = items_at_a_time
  var ruled_out_shown = items_at_a_time

  outcome = styles.outcome else return
  row = outcome.rows.get(index) else return
  contest = row.contest
  (heading, longhands) = rulings.title(row)

  <article class="property">
    <h3>
      <code>{heading}</code>
      if not contest.threats.is_empty() { " "<span class="badge warning">"undecided"</span> }
    </h3>
    if not longhands.is_empty() { <small class="longhands">{longhands}</small> }
    if contest.bids.is_empty() {
      <p class="unset">"No declaration of it applies at this width."</p>
    }
    if contest.best is some(best) {
      <Contender
        card={card_at(outcome, row, best)}
        role={if contest.winner() == best { :winner } else { :favorite }}
      />
    }
    if not contest.threats.is_empty() {
      <p class="unless">
        if contest.best is none { "Nothing is sure to set it, but these may:" } else { "unless" }
      </p>
    }
    for number, threat in contest.threats
        if number < @threats_shown or entry_at(outcome, row, threat).is_yours
        key number {
      <Contender
        card={card_at(outcome, row, threat)}
        role={:threat}
        remark={rulings.dependence(outcome, row, threat)}
      />
    }
    <More shown={edit @threats_shown} total={contest.threats.size} noun="that could win"/>
    for number, loss in contest.losses
        if number < @losers_shown or entry_at(outcome, row, loss.index).is_yours
        key number {
      <Contender
        card={card_at(outcome, row, loss.index)}
        role={:loser}
        remark={rulings.reason(outcome, row, loss)}
      />
    }
    <More shown={edit @losers_shown} total={contest.losses.size} noun="that lose"/>
    for number, at in row.ruled_out
        if number < @ruled_out_shown or outcome.entries[at].is_yours
        key number {
      <Contender
        card={card_of(outcome, outcome.entries[at])}
        role={:ruled_out}
        remark={rulings.failure(outcome, outcome.entries[at])}
      />
    }
    <More shown={edit @ruled_out_shown} total={row.ruled_out.size} noun="that don’t apply"/>
  </article>
}

table Role  | label: Str {
  winner    | "Wins"
  favorite  | "Applies"
  threat    | "May win"
  loser     | "Loses"
  ruled_out | "Doesn’t apply"
}

view Contender(card: Card, role: Role, remark: Str = "") {
  <div class="contender" data-role={role.name}>
    <b class="role-label">{role.label}</b>
    <div>
      <p>
        <code class="declaration">{shortened(card.declaration)}</code>
        if card.is_yours { " "<span class="badge primary">"yours"</span> }
      </p>
      <p class="from">
        for depth, selector in card.selectors key depth {
          if depth > 0 { "nested in " }
          <code>{shortened(selector)}</code>" "
        }
        <span class="origin">{card.origin}</span>
      </p>
      if not remark.is_empty() { <p class="why">{remark}</p> }
    </div>
  </div>
}

view More(edit shown: Int, total: Size, noun: Str) {
  if @shown < total {
    <button class="link" on.click={@shown *= 5}>
      "Show more of the {total.with_commas()} {noun}"
    </button>
  }
}
