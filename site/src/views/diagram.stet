// An exploded view of a selector, with a frame around the parts that describe one element.
import icons { Icon }
import ../rules/reading
import ../rules/selector { Link, Selector, Step }
import ../rules/specificity { column_of }
import ../state/tour

pub view Diagram(selector: Selector) {
  <div class="diagram" class.crowded={selector.steps.size > 6}>
    for number, compound in reverse selector.compounds() key number {
      <div class="compound" class.subject={number == 0}>
        <span class="role">{role_of(compound.link)}</span>
        <div class="parts">
          for index in compound.indexes.reversed() {
            <Part step={selector.steps[index]} number={index + 1}/>
          }
        </div>
      </div>
      if compound.link != :same { <Combinator link={compound.link}/> }
    }
    if tour.walk is not none {
      <button
        class="plain start"
        aria-label="Start"
        aria-current={if tour.taken == 0 { "step" }}
        on.click={tour.go_to(0)}
      >
        <span class="number">"Start"</span>
        <Survivors taken={0}/>
      </button>
    }
  </div>
}

table role_of(link: Link) -> Str {
  :same     => "gets the style"
  :parent   => "its parent"
  :ancestor => "any ancestor"
  :previous => "previous sibling"
  :earlier  => "any earlier sibling"
}

view Combinator(link: Link) {
  <div class="combinator">
    <code>
      if link == :ancestor { "␣" } else { {link.symbol} }
    </code>
    <Icon name={icons.move_left}/>
    <span class="caption">{reading.link_words(link)}</span>
  </div>
}

view Part(step: Step, number: Size) {
  <button
    class="plain part"
    class.waiting={tour.taken < number <= tour.step_count}
    data-column={column_of(step.test)?.name else "none"}
    aria-current={if tour.taken == number { "step" }}
    disabled={tour.walk is none}
    on.click={tour.go_to(number)}
  >
    <span class="number">"Step {number}"</span>
    <code>{step.source}</code>
    <span class="caption">{reading.condition(step)}</span>
    <Survivors taken={number}/>
  </button>
}

// How many elements are left after some steps. Side by side, the bars make a funnel.
view Survivors(taken: Size) {
  walk = tour.walk else return

  if taken > walk.steps.size { return }

  (sure, unsure) = (walk.count(taken, :yes), walk.count(taken, :undecided))
  percent_each = 100.0 / F64(walk.stages[taken].size)

  <span class="survivors" class.none-left={sure + unsure == 0}>
    <span class="bar">
      if unsure > 0 {
        <span class="unsure" style.height="{F64(unsure) * percent_each}%"></span>
      }
      if sure > 0 {
        <span class="sure" style.height="{F64(sure) * percent_each}%"></span>
      }
    </span>
    <span class="left">
      if sure > 0 or unsure == 0 { "{sure} left" }
      if sure > 0 and unsure > 0 { " + " }
      if unsure > 0 { <b>"{unsure} undecided"</b> }
    </span>
  </span>
}
