// The markup that the selector is tried on.
import extra/code_view
import ../markup
import ../rules/document { Document }

pub var text = ""
live parsed = markup.read(@text)
pub live tree: Document? = @parsed?.tree
pub live lost_parts: List<Text> = @parsed?.lost_parts else []

// The tags up to the picked element's own. While an edit leaves those as they are, the pick stays,
// so that someone can mend an attribute and watch the verdict change.
var tags_to_pick = List<Text>()

pub live picked: Size? = if not @tags_to_pick.is_empty()
    and first_tags(@tags_to_pick.size) == @tags_to_pick {
  @tags_to_pick.size - 1
} else {
  none
}

pub fn pick(at: Size?) {
  @tags_to_pick = if at is some(index) { first_tags(index + 1) } else { [] }
}

pub fn set_text(scrap: Str) {
  @text = scrap
  pick(none)
}

fn first_tags(count: Size) -> List<Text> {
  if @tree is some(tree) and count <= tree.nodes.size {
    tree.nodes[..count].map(node => node.element.tag)
  } else {
    []
  }
}

// The editor is here because only a var's own file can tie a field to it.
pub view Editor() {
  <code_view.CodeField
    id="markup"
    aria-label="Sample markup"
    language="html"
    placeholder="Paste some HTML"
    value={edit @text}
  />
}
