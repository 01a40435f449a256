// The style sheet that's pasted, and what all the sheets do to the picked element.
import extra/code_view
import ../rules/cascade { Cascade, read_attribute, settle }
import ../rules/embedded { Embedded }
import ../rules/holds { Hold, holds_on }
import ../rules/media { Width, read_width }
import ../rules/notices { Notice }
import ../rules/screen { Screen }
import ../rules/sheet { Input, Rule }
import ../rules/yours as your_rule
import ./bench
import ./sample

pub var text = ""
pub var width_text = ""

pub live width: Width? = read_width(@width_text)

live in_sample = if sample.tree is some(tree) {
  embedded.find(tree, sample.text)
} else {
  Embedded {}
}

live sheets = sheet.read([Input { source: :field, text: @text }] + @in_sample.inputs)
live screen = Screen(@sheets, @width)
pub live yours = your_rule.find(@sheets, bench.text)

// These are kept apart from yours and the screen, so that typing in Selector or Screen width
// doesn't match the sheets again.
live sheet_holds = holds_on_picked(@sheets.rules)

live attribute: (Hold, List<Notice>)? = if sample.tree is some(tree) and sample.picked is some(at) {
  read_attribute(tree.element(at))
} else {
  none
}

pub live outcome: Cascade? = if sample.picked is some(at) and @attribute is some((inline, _)) {
  added = if @yours is :added(rule, _) { holds_on_picked([rule]) } else { [] }
  settle(at, @sheet_holds + added + [inline], @yours, @screen)
} else {
  none
}

pub live notices: List<Notice> =
  @yours.notices() + @sheets.notices + @in_sample.notices + (@attribute?.1 else [])

fn holds_on_picked(rules: [Rule]) -> List<Hold> {
  if sample.tree is some(tree) and sample.picked is some(at) {
    holds_on(tree, rules, at)
  } else {
    []
  }
}

pub fn set_text(source: Str) { @text = source }

pub fn set_width(typed: Str) { @width_text = typed }

// The editor is here because only a var's own file can tie a field to it.
pub view Editor() {
  <code_view.CodeField
    id="sheet"
    aria-label="Style sheet"
    language="css"
    placeholder="Paste your whole style sheet"
    value={edit @text}
  />
}
