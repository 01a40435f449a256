// Words the notices beside the winners.
import ./components { last_piece, tidied }
import ./place { Locator, Place }
import ./plain_text { shortened }
import ./syntax { Declaration, Flaw, Item }

// What became of the thing that a notice is about. Each has a list of its own on the page.
pub table Fate | heading: Str                    | noun: Str      | class_name: Literal {
  left_out     | "Left out of the contest"       | "left out"     | "left-out"
  still_read   | "Still read, but likely a slip" | "likely slips" | "still-read"
}

pub data Notice { fate: Fate, place: Place, excerpt: Text, reason: Text }

pub fn left_out(place: Place, text: Str, reason: Str) -> Notice {
  Notice { fate: :left_out, place, excerpt: shortened(text), reason }
}

fn still_read(place: Place, text: Str, reason: Str) -> Notice {
  Notice { fate: :still_read, place, excerpt: shortened(text), reason }
}

// Returns none unless the item is unreadable, or is a declaration that's kept despite a flaw.
pub fn of_flaw(item: Item, locator: Locator) -> Notice? {
  match item.kind {
    :unreadable(text, flaw) => left_out(locator.place(item.start), text.trim(), flaw_words(flaw))
    :declaration(declaration) if declaration.flaw is some(flaw) => still_read(
      locator.place(item.start),
      declaration.text(),
      "{flaw_words(flaw)} A browser takes all of it as the value of {declaration.property}.",
    )
    else => none
  }
}

table flaw_words(flaw: Flaw) -> Str {
  :unclosed        => "A bracket, a quote or a comment in it is unmatched, and may swallow what follows."
  :malformed       => "It’s neither a declaration nor a whole rule."
  :too_deep        => "It’s nested too deeply for this page."
  :stray_colon     => "Its value has a colon, so a semicolon is probably missing."
  :doubled_colon   => "Its value starts with a colon, which is probably one too many."
  :stray_bang      => "Its value has a ! that doesn’t begin !important, which may be misspelled."
  :early_important => "Something follows !important, so a semicolon is probably missing."
}

// For the block in Selector or a `style` attribute, where only the declarations are read.
pub fn outside_a_sheet(items: [Item], locator: Locator) -> List<Notice> {
  place = Place { source: locator.source }
  items.filter_map(item => match item.kind {
    :rule(selector, _) =>
      left_out(place, tidied(selector), "A nested rule is only read in a style sheet.")
    :at_rule(rule) => left_out(place, rule.heading(), "An at-rule is only read in a style sheet.")
    else => of_flaw(item, locator)
  })
}

// The reason for an @import or a linked sheet.
pub const not_loaded = "Nothing is loaded."

pub fn of_mistake(place: Place, selector: Str, message: Str) -> Notice {
  left_out(place, tidied(selector), "Its selector has a mistake. {message}")
}

pub fn of_hidden_rule(place: Place, declaration: Declaration) -> Notice {
  left_out(place, declaration.value, "It’s read as the value of {declaration.property}.")
}

// `before` is all of the sheet that comes before the brace.
pub fn of_open_brace(place: Place, before: [u8]) -> Notice {
  reason = "This \{ is never closed, so all that follows it in its sheet is inside it."
  still_read(place, tidied("{last_piece(before)} \{"), reason)
}
