// Everything that's been typed, as one value that can be kept, shared or replaced.
import browser
import codec
import json { Json }
import router
import storage
import widgets/toasts
import ../examples { Example }
import ../rules/labels
import ./bench
import ./sample
import ./styles
import ./tour

data Work { selector: Text, rival: Text, markup: Text, sheet: Text = "", width: Text = "" }
Work is Json

// A link holds its work in the fragment, which a browser never sends to the host.
const link_prefix = "work="

live current = Work {
  selector: bench.text,
  rival: bench.rival,
  markup: sample.text,
  sheet: styles.text,
  width: styles.width_text,
}

// Each tab keeps its own work, so two can be compared side by side.
live saved = storage.slot<Work?>("work", none, area: :tab)

task keep {
  if @saved.value is some(work) { open(work) } else { open_example(examples.all[0]) }

  // Back can restore this page as it was, after another visit in this tab has saved other work.
  window.on_pageshow(event => if event.persisted { @saved.set(@current) })
  loop {
    kept = copy @current
    await until @current != kept
    @saved.set(@current)
  }
}

task follow_link {
  restart on router.fragment()

  encoded = router.fragment().strip_prefix(link_prefix) else return
  if decode(encoded) is some(work) {
    open(work)
  } else {
    toasts.show("That link is damaged, so it couldn’t be opened.", kind: :error)
  }

  // If the link stayed in the address, a reload would undo all that's typed from now on.
  router.replace("#")
}

fn decode(encoded: Str) -> Work? {
  bytes = try codec.from_base64(encoded)
  json.try_decode<Work>(try bytes.utf8())
}

pub action copy_link() {
  skip if running

  (page, _) = router.url.cut('#')
  link = "{window.origin}{page}#{link_prefix}{codec.base64(json.encode(@current))}"
  if await Clipboard.write(link) {
    toasts.show(
      "Copied a link to these selectors, this markup and this style sheet.",
      kind: :success,
    )
  } else {
    toasts.show("This browser wouldn’t copy the link.", kind: :error)
  }
}

pub fn open_example(example: Example) {
  open(work_of(example))
  tree = sample.tree else return
  sample.pick(tree.nodes.find_where(node => labels.name_of(node.element) == example.subject))
}

fn work_of(example: Example) -> Work {
  Work {
    selector: example.selector,
    rival: example.rival,
    markup: example.markup,
    sheet: example.sheet,
  }
}

fn Work.is_worth_keeping(self) -> Bool {
  is_blank = [@selector, @rival, @markup, @sheet, @width].all(field => field.is_blank())
  not is_blank and not examples.all.any(example => work_of(example) == self)
}

// The toast has the only copy, so it stays until it's dismissed.
action offer_undo(replaced: Work) {
  overlap if running

  notice = "Your selector, markup and style sheet were replaced."
  if await toasts.show_with_button(notice, "Undo", duration: 0s) { open(replaced) }
}

fn open(work: Work) {
  if @current != work and @current.is_worth_keeping() { offer_undo(@current) }
  bench.set_text(work.selector)
  bench.set_rival(work.rival)
  bench.choose(0)
  sample.set_text(work.markup)
  styles.set_text(work.sheet)
  styles.set_width(work.width)
  tour.finish()
}
