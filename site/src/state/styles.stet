// The style sheet that's pasted, and what all the sheets do to the picked element.
import extra/code_view

pub var text = ""

pub fn set_text(source: Str) { @text = source }

// The editor is here because only a var's own file can tie a field to it.
pub view Editor() {
  <code_view.CodeField
    id="sheet"
    aria-label="Style sheet"
    language="css"
    placeholder="Paste your whole style sheet"
    value={edit @text}
  />
}
