// Names the white space in a value, wherever a browser would draw it just like one plain space.
import ./components { token_at }
import ./tokens { spaces }

table name_of(char: Char) -> Str? {
  ' '        => "space"
  '\t'       => "tab"
  '\n'       => "line break"
  '\r'       => "carriage return"
  '\u{c}'    => "form feed"
  '\u{a0}'   => "no-break space"
  '\u{202f}' => "narrow no-break space"
  else       => none
}

// One character, `count` times in a row.
data Streak { char: Char, count: Size }

fn streaks_in(value: Str) -> List<Streak> {
  var streaks = List<Streak>()
  for char in value.chars {
    if streaks.last()?.char == char {
      streaks[streaks.size - 1].count += 1
    } else {
      streaks.push(Streak { char, count: 1 })
    }
  }

  streaks
}

fn Streak.mark(self) -> Text? {
  name = try name_of(@char)
  if @count > 1 { return "‹{@count} {name}s›" }
  if @char == ' ' { none } else { "‹{name}›" }
}

// Writes "a  b" as "a‹2 spaces›b".
pub fn marked(value: Str) -> Text {
  streaks_in(value).map(streak => streak.mark() else "{streak.char}".repeat(streak.count)).join("")
}

// The first mark that `value` needs, and that `shown` doesn't have.
pub fn missing_mark(value: Str, shown: Str) -> Text? {
  streaks_in(value)
    .filter_map(streak => streak.mark())
    .first_where(mark => not shown.contains(mark))
}

// Marks only the strings and names in a selector, since a gap between those is worth one space.
pub fn marked_selector(source: Str) -> Text {
  var text = "", at = 0
  while at < source.size {
    is_gap = spaces.has(source[at])
    end = if is_gap { source.bytes.skip(at, spaces) } else { token_at(source, at).end }
    text.add(if is_gap { " " } else { marked(source[at..end]) })
    at = end
  }

  text
}
