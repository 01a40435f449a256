// What the author could do about the picked element's verdict.
import icons { Icon }
import ../rules/document { Document }
import ../rules/repairs
import ../rules/walk { Walk }
import ../state/bench

pub view Repairs(tree: Document, walk: Walk, at: Size) {
  live found = repairs.find(tree, bench.text, bench.index, walk, at)

  for repair in @found {
    <div class="advice">
      <Icon name={icons.wrench}/>
      <p>
        <code>{repair.source}</code>
        if repair.verdict == :yes { " would match it." } else { " would leave it undecided." }
        <small>{repair.reason}</small>
      </p>
      <button
        class="primary small"
        aria-label="Use {repair.source}"
        on.click={bench.set_text(repair.text)}
      >
        "Use"
      </button>
    </div>
  }
}
