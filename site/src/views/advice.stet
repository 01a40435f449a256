// What the author could do about the picked element's verdict.
import icons { Icon }
import ../rules/document { Document }
import ../rules/matching { match_in_rule }
import ../rules/remarks
import ../rules/repairs
import ../rules/spans { span_of, span_of_rule }
import ../rules/walk { Walk }
import ../rules/white_space { marked_selector }
import ../state/bench

pub view Repairs(tree: Document, walk: Walk, at: Size) {
  live found = repairs.find(tree, bench.text, bench.index, walk, at)

  for repair in @found {
    <div class="advice">
      <Icon name={icons.wrench}/>
      <p>
        <code>{marked_selector(repair.source)}</code>
        if repair.verdict == :yes { " would match it." } else { " would leave it undecided." }
        <small>{repair.reason}</small>
      </p>
      <button
        class="primary small"
        aria-label="Use {repair.source}"
        on.click={bench.set_text(repair.text)}
      >
        "Use"
      </button>
    </div>
  }
}

// A rule applies if any selector in its list matches, so one rejection isn't the whole story.
pub view OtherSelectors(tree: Document, at: Size) {
  for index, other in bench.selectors if index != bench.index key index {
    verdict = match_in_rule(tree, bench.selectors, index)[at]
    if verdict == :no { continue }

    <div class="advice">
      <Icon name={icons.list}/>
      <p>
        <code>{marked_selector(other.source)}</code>
        if verdict == :yes {
          ", in the same list, does match it."
        } else {
          ", in the same list, is undecided."
        }
      </p>
    </div>
  }
}

// A match isn't enough if a more specific rule matches too.
pub view Rivals(tree: Document, at: Size) {
  yours = bench.selector else return
  :list(rivals) = bench.rivals else return
  mine = span_of_rule(tree, bench.selectors, at)
  rival_rule = span_of_rule(tree, rivals, at)

  for index, rival in rivals key index {
    verdict = match_in_rule(tree, rivals, index)[at]
    styles_a_part = rival.styles_a_part()

    // The contest takes this selector to match, even if it's undecided.
    theirs = rival_rule.joined_by(span_of(rival))

    <div class="advice">
      <Icon name={icons.scale}/>
      <p>
        "The rival "<code>{marked_selector(rival.source)}</code>
        match verdict {
          _ if styles_a_part => " styles a pseudo-element, so it doesn’t compete with yours."
          :yes => " matches it too."
          :no => " doesn’t match it, so it can’t override yours here."
          :undecided => " is undecided here. If it does match:"
        }
        if verdict != :no and not styles_a_part {
          <small>{remarks.on_rival(mine, theirs)}</small>
          if mine != span_of(yours) or theirs != span_of(rival) {
            <small>"A list counts as the heaviest of its selectors that match."</small>
          }
          <small>
            "This contest is only about specificity. To see which declaration wins, paste the rival into Style sheet."
          </small>
        }
      </p>
    </div>
  }
}
