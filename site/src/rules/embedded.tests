import ./samples { document_of }

fn find_in(markup: Str) -> Embedded { find(document_of(markup), markup) }

test "the <style> elements come in order, with what each depends on" {
  found = find_in("""
    <p><style title=a>a</style><b><style media=" print">b</style></b>
    <style media="" title=b type=TEXT/CSS>c</style></p>
    """)
  expect found.inputs == [
    Input { source: :style(1), text: "a" },
    Input { source: :style(2), text: "b", media: "print" },
    Input { source: :style(3), text: "c", conditions: [`<style title="b">`] },
  ]
}

test "a sheet that's linked, or in another language, is noticed" {
  found = find_in(
    `<p><link rel=icon></link><link rel="StyleSheet x" href=a.css></link><style type=text/less></style></p>`
  )
  expect found.inputs.is_empty()
  expect found.notices.map(it => "{it.place.label()}: {it.excerpt}") == [
    `<style> 1: <style type="text/less">`,
    `line 1 of the markup: <link rel="StyleSheet x" href="a.css">`,
  ]
}

test "so is one that's no part of the tree" {
  markup =
    "<style></style><template>\n<style></style></template>\n<noscript><style></style></noscript>"
  expect unread_tags(markup).map(it => "{it.place.label()}: {it.reason}") == [
    "line 2 of the markup: It’s inside a <template>.",
    "line 3 of the markup: It’s inside a <noscript>.",
  ]
}
