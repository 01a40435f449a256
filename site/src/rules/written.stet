// Keeps the sheets as they're written, for yours.stet to search. It looks among the written rules
// first, and then in each written sheet's text, for a copy that wasn't read as a rule at all.
import ./components { open_braces }
import ./letters { Letters }
import ./place { Locator, Place, Source }
import ./syntax { Item }

// One thing that was read as a style rule, whether or not it takes part. `start` is its offset in
// the written sheet at `sheet_index`.
pub data WrittenRule {
  sheet_index: Size,
  start: Size,
  selector: Text,
  outline: Text,
  items: List<Item>,
  is_left_out: Bool,
}

// One whole sheet. `items` is its text as a browser splits it, and `letters` is the same text with
// no structure. `open_braces` has the offset of each { that's never closed.
pub data WrittenSheet {
  locator: Locator,
  text: Text,
  items: List<Item>,
  letters: Letters,
  open_braces: List<Size>,
}

// `start` is its offset in all the sheets together.
pub fn WrittenSheet.new(source: Source, text: Str, start: Int) -> WrittenSheet {
  items = syntax.read_sheet(text)

  // Only a sheet's last item can run to its end.
  open = if items.last() is some(last) { open_braces(text, last.start) } else { [] }
  locator = Locator { source, start, line_breaks: text.bytes.find_all_bytes("\n") }
  WrittenSheet { locator, text, items, letters: Letters(text), open_braces: open }
}

// Where a rule is, and the innermost brace around it that's never closed.
pub data Spot { place: Place, open_brace: Place? }

pub fn WrittenSheet.spot(self, at: Size) -> Spot {
  around = @open_braces[..@open_braces.partition_point(brace => brace < at)]
  Spot { place: @locator.place(at), open_brace: around.last().map(brace => @locator.place(brace)) }
}
