// Shows how the picked element fared at each step, and the test that it failed.
import icons { Icon }
import ../rules/document { Document }
import ../rules/evidence
import ../rules/labels
import ../rules/scripted
import ../rules/selector { Step }
import ../rules/specificity { column_of }
import ../rules/verdict { Verdict }
import ../rules/walk { Leg, Walk }
import ../rules/white_space { marked_selector }
import ../state/sample
import ../state/tour
import ./advice { OtherSelectors, Repairs, Rivals }

// Beyond this many, a step's failed attempts are only listed on request.
const attempts_shown = 8

pub view Inspector() {
  <section class="panel" id="inspector" aria-label="The picked element">
    if sample.tree is some(tree) and tour.walk is some(walk) and sample.picked is some(at) {
      <Report tree={tree} walk={walk} at={at} key={at}/>
    } else {
      <div class="empty">
        <Icon name={icons.mouse_pointer_click}/>
        <p>
          if tour.walk is none {
            "With a selector and some markup, you can follow any element through the steps here."
          } else {
            "Click an element to see the test that it failed, or how it got through."
          }
        </p>
      </div>
    }
  </section>
}

view Report(tree: Document, walk: Walk, at: Size) {
  live legs = walk.trail(at, tour.taken)

  standing = labels.standing(walk, at, tour.taken)

  <header data-standing={standing.tone}>
    <h2><code>{labels.name_of(tree.element(at))}</code>" "<span>{standing.words}</span></h2>
    <p class="summary">{labels.summary(walk, at, tour.taken)}</p>
    if walk.rejection(at, tour.taken) is some(index) and @legs[index].attempts is [only] {
      <p class="summary instead">
        "But "<code>{labels.name_of(tree.element(only.at))}</code>
        " {evidence.finding(tree, walk.steps[index], only.at, only.verdict)}."
      </p>
    }
  </header>
  if walk.rejection(at, tour.taken) is not none {
    <Repairs tree={tree} walk={walk} at={at}/>
    <OtherSelectors tree={tree} at={at}/>
  } else if tour.taken == walk.steps.size and walk.stages[tour.taken][at] == :yes {
    <Rivals tree={tree} at={at}/>
  }
  <ol>
    for index, leg in @legs key index {
      <Stage tree={tree} step={walk.steps[index]} number={index + 1} leg={leg}/>
    }
  </ol>
}

view Stage(tree: Document, step: Step, number: Size, leg: Leg) {
  var shows_all = false
  live hidden = if @shows_all {
    0
  } else {
    leg.attempts[min(attempts_shown, leg.attempts.size)..].count(attempt => attempt.verdict == :no)
  }

  live open =
    leg.attempts.filter(attempt => attempt.verdict == :undecided).map(attempt => attempt.at)

  <li class.fatal={leg.is_dead_end()}>
    <span class="number">{number}</span>
    <code class="test" data-column={column_of(step.test)?.name else "none"}>
      {marked_selector(step.source)}
    </code>
    <div class="attempts">
      if step.link != :same {
        <p class="search">{labels.search(tree, step.link, leg)}</p>
      }
      for index, attempt in leg.attempts
          if @shows_all or index < attempts_shown or attempt.verdict != :no {
        <p class="attempt">
          <Mark verdict={attempt.verdict}/>
          <span>
            <code>{labels.name_of(tree.element(attempt.at))}</code>
            " {evidence.finding(tree, step, attempt.at, attempt.verdict)}"
          </span>
        </p>
      }
      if @hidden > 0 {
        <button class="link" on.click={@shows_all = true}>"Show {@hidden} more that failed"</button>
      }
      if scripted.reason(tree, step, @open) is some(reason) { <p class="reason">{reason}</p> }
    </div>
  </li>
}

view Mark(verdict: Verdict) {
  match verdict {
    :yes => <b class="success" role="img" aria-label="Passed"><Icon name={icons.check}/></b>
    :no => <b class="danger" role="img" aria-label="Failed"><Icon name={icons.x}/></b>
    :undecided => <b class="warning" role="img" aria-label="Undecided">
      <Icon name={icons.circle_question_mark}/>
    </b>
  }
}
