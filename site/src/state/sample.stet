// The markup that the selector is tried on.
import extra/code_view
import ../markup
import ../rules/document { Document }

pub var text = ""
pub live tree: Document? = markup.read(@text)

// The editor is here because only a var's own file can tie a field to it.
pub view Editor() {
  <code_view.CodeField
    id="markup"
    aria-label="Sample markup"
    language="html"
    placeholder="Paste some HTML"
    value={edit @text}
  />
}
