import ./parser { parse }
import ./samples { document_of }

// Returns the indexes of the elements that pass a selector of one part.
fn passing(text: Str, markup: Str) -> List<Int> {
  sample = document_of(markup)
  :fact(fact) = parse(text)[0].steps[0].test else panic("the test has to be a fact")
  List.filled_by(sample.nodes.size, at => at).filter(at => holds(sample, fact, at))
}

test "tags ignore case, but classes and IDs don't" {
  markup = `<p id="Top" class="btn-primary big"><b id="top" class="btn"></b></p>`
  expect passing(each("P", "#Top", ".big"), markup) == [0]
  expect passing(each("#top", ".btn"), markup) == [1]
  expect passing(".Big", markup).is_empty()
}

test "each attribute operator compares in its own way" {
  markup =
    `<p x="en"><p x="en-GB"></p><p x="an en"></p><p x="tens"></p><p x=""></p><p x="end"></p></p>`
  expect passing("[X]", markup) == [0, 1, 2, 3, 4, 5]
  expect passing("[x=en]", markup) == [0]
  expect passing("[x~=en]", markup) == [0, 2]
  expect passing("[x|=en]", markup) == [0, 1]
  expect passing("[x^=en]", markup) == [0, 1, 5]
  expect passing("[x$=n]", markup) == [0, 2]
  expect passing("[x*=en]", markup) == [0, 1, 2, 3, 5]
  expect passing("[x='']", markup) == [4]
  expect passing(each("[x^='']", "[x$='']", "[x*='']", "[x~='']", "[x~='an en']"), markup)
    .is_empty()
}

test "a value's case matters unless a flag or HTML says otherwise" {
  markup = `<input type="TEXT" name="Q"></input>`
  expect passing(each("[type=text]", "[name=q i]"), markup) == [0]
  expect passing("[name=q]", markup).is_empty()
}

test "a child's place counts all its siblings, and a type's place only its own kind" {
  markup = "<div><h2></h2><p></p><p></p><hr></hr></div>"
  expect passing(":first-child", markup) == [0, 1]
  expect passing(":first-of-type", markup) == [0, 1, 2, 4]
  expect passing(":nth-last-child(2)", markup) == [3]
  expect passing(":nth-last-of-type(2)", markup) == [2]
  expect passing(":only-of-type", markup) == [0, 1, 4]
  expect passing(each(":only-child", ":root"), markup) == [0]
}

test "a space is enough to stop an element being empty" {
  expect passing(":empty", "<div><p> </p><p></p></div>") == [2]
}

test "an anchor with no address isn't a link" {
  expect passing(":any-link", `<p href="/"><a></a><a href=""></a></p>`) == [2]
}

test "a disabled fieldset disables its controls, except in its legend" {
  markup =
    "<fieldset disabled><legend><input></input></legend><p disabled><input></input></p></fieldset>"
  expect passing(":disabled", markup) == [0, 4]
  expect passing(":enabled", markup) == [2]
}

test "an option is only disabled by its own group and its own select" {
  expect passing(":disabled", "<select disabled><datalist><option>") == [0]
  expect passing(":disabled", "<optgroup disabled><optgroup><option>") == [0]
}

// Outside a <select>, groups nest if their optional end tags are left out.
test "nested groups are answered promptly" {
  expect passing(":disabled", "<optgroup>".repeat(60)).is_empty()
}
