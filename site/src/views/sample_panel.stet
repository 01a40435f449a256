// The sample, as a tree of elements with their verdicts or as text to edit.
import extra/tree_view
import extra/viewers/trees
import widgets/tabs
import ../rules/document { Document, Element }
import ../rules/labels
import ../rules/walk { Walk }
import ../state/sample
import ../state/tour
import ./notices { LostParts }
import ../rules/plain_text { shortened }

// A longer track would leave no room for the element's tag.
const longest_track = 16

table Side | label: Str {
  elements | "Elements"
  source   | "Edit markup"
}

pub view SamplePanel() {
  var side = Side.elements

  <section class="panel" aria-label="Sample">
    <header>
      <tabs.Tabs
        id="sample"
        aria-label="How the sample is shown"
        items={Side.all}
        selected={@side}
        on.select={@side = value}
      >
        view label(choice) { {choice.label} }
      </tabs.Tabs>
      if tour.walk is some(walk) {
        <p class="tally" role="status">{labels.tally(walk, tour.taken)}</p>
      }
    </header>
    <tabs.Panel id="sample" class="contents">
      if @side == :source {
        <sample.Editor/>
      } else if sample.tree is some(tree) {
        <LostParts names={sample.lost_parts}/>
        <Elements tree={tree} key={sample.text}/>
      } else {
        <div class="empty">
          <p>"Add a scrap of HTML to see which of its elements match."</p>
          <button
            class="primary"
            on.click={
              @side = :source
              Window.focus("markup")
            }
          >
            "Add markup"
          </button>
        </div>
      }
    </tabs.Panel>
  </section>
}

view Elements(tree: Document) {
  live outline = outline_of(tree)
  live picked_id = sample.picked.map(at => "{at}")
  live rows =
    tree_view.tree(@outline, selected: @picked_id, selects_branches: true, on.select: pick(value))
  live levels = levels_of(tree)
  live pips = if tour.step_count > longest_track { 0 } else { tour.step_count }

  <tree_view.Rows
    class="elements"
    tree={@rows}
    label="Elements of the sample"
    style.--levels={@levels}
    style.--pips={@pips}
  >
    view row(it) {
      // The outline is in the document's order, so a row's position is its element's index.
      node = tree.nodes.get(it.position) else return
      standing = tour.walk.map(walk => labels.standing(walk, it.position, tour.taken))

      <tree_view.TreeRow class="element" tree={@rows} row={it} data-standing={standing?.tone}>
        <StartTag element={node.element}/>
        if tour.walk is some(walk) { <Track walk={walk} at={it.position}/> }
        if standing is some(known) { <span class="standing">{known.words}</span> }
      </tree_view.TreeRow>
    }
  </tree_view.Rows>
}

fn pick(id: Str) {
  sample.pick(id.to_int() else panic("a row's id is its element's index"))

  // On a narrow screen the inspector is below the tree, and out of sight.
  if Window.matches_media("(width < 56rem)") { Window.scroll_into_view("inspector") }
}

fn outline_of(tree: Document) -> trees.Tree {
  trees.from_records(
    List.filled_by(tree.nodes.size, at => at),
    at => trees.Item { id: "{at}", label: tree.element(at).tag, starts_open: true },
    at => tree.nodes[at].parent.map(parent => "{parent}"),
  )
}

fn levels_of(tree: Document) -> Int {
  var levels = List<Int>()
  for node in tree.nodes {
    levels.push(if node.parent is some(at) { levels[at] + 1 } else { 1 })
  }

  levels.max() else panic("a sample has a root")
}

view StartTag(element: Element) {
  <span class="start-tag">
    <code>
      <span data-column="types">"<{element.tag}"</span>
      for name, value in element.attributes {
        <span data-column={if name == "id" { "ids" } else { "classes" }}>
          if value.is_empty() { " {name}" } else { " {name}=\"{shortened(value)}\"" }
        </span>
      }
      <span data-column="types">">"</span>
    </code>
    if element.is_implied {
      <i>"added by the browser"</i>
    } else {
      <small>{shortened(element.text.trim())}</small>
    }
  </span>
}

// A pip for each step, from right to left as in the diagram, shows how far an element got.
view Track(walk: Walk, at: Size) {
  if walk.steps.size > longest_track { return }

  <span class="track" aria-hidden="true">
    for number in reverse 1..=walk.steps.size {
      is_reached = number <= tour.taken and walk.stages[number - 1][at] != :no
      <span data-verdict={if is_reached { walk.stages[number][at].name }}></span>
    }
  </span>
}
