// Reads the selectors of a rule in a sheet, with `&` replaced by what it stands for.
import scan { ParseError }
import ./components { split_at_commas, tidied }
import ./parser { parse }
import ./selector { Selector }

// Each `&` copies all the enclosing selectors, so a few lines can stand for gigabytes.
const most_growth = 100_000

// `enclosing` has the selectors of the rule that this one is nested in, as this returned them.
pub fn resolve(text: Str, enclosing: [Selector]?) -> List<Selector> fails ParseError {
  outer = enclosing else return replace_nesting(text, ":where(:root)")

  // `&` can't stand for a pseudo-element, and doesn't get its points.
  choices = outer.filter(selector => not selector.styles_a_part()).map(selector => selector.source)
  replace_nesting(spelled_out(text), ":is({choices.join(", ")})")
}

// Adds the `&` that's implied at the start of a nested rule's selectors.
pub fn spelled_out(text: Str) -> Text fails ParseError {
  var parts = List<Text>()
  for part in split_at_commas(text) {
    is_relative = tidied(part).bytes.first() is some('>' | '+' | '~')
    parts.push(
      if is_relative or nesting_offsets(parse(part)).is_empty() {
        "& {part.trim_start()}"
      } else {
        part
      }
    )
  }

  parts.join(",")
}

fn replace_nesting(text: Str, stand_in: Str) -> List<Selector> fails ParseError {
  written = parse(text)
  if not text.has('&') { return written }

  offsets = nesting_offsets(written).sorted()
  if offsets.size * stand_in.size > most_growth {
    fail scan.new(text).error("With each & written out, it’s too long for this page.")
  }

  var replaced = "", done = 0
  for offset in offsets {
    replaced.add("{text[done..offset]}{stand_in}")
    done = offset + 1
  }

  parse(replaced + text[done..])
}

fn nesting_offsets(selectors: [Selector]) -> List<Size> {
  var offsets = List<Size>()
  for selector in selectors {
    for step in selector.steps {
      if step.source == "&" { offsets.push(step.start) }
      offsets.append(nesting_offsets(step.arguments))
    }
  }

  offsets
}
