// Small pieces of English grammar.
import ./white_space { marked }

// Joins "a", "b" and "c" as "a, b and c".
pub fn listed(items: [Text], last_word: Str = "and") -> Text {
  if items.size <= 1 { return items.join("") }
  "{items[..items.size - 1].join(", ")} {last_word} {items[items.size - 1]}"
}

pub fn quoted(text: Str) -> Text { "“{marked(text)}”" }

pub fn ordinal(number: Int) -> Text {
  ending = match number % 10 {
    _ if number % 100 is 11..=13 => "th"
    1 => "st"
    2 => "nd"
    3 => "rd"
    else => "th"
  }

  "{number}{ending}"
}

// The article goes by how the tag is said aloud, as in "an <li>" and "a <ul>".
pub fn a_tag(tag: Str) -> Text {
  name = tag.lower_ascii()
  is_spelled_out = name is "li" | "html" | "svg" | "s" or (name.size == 2 and name.starts_with("h"))
  starts_with_vowel = name.bytes.first() is some('a' | 'e' | 'i' | 'o')
  if is_spelled_out or starts_with_vowel { "an <{tag}>" } else { "a <{tag}>" }
}

expect [1, 2, 3, 4, 11, 12, 21, 113].map(ordinal).join(" ")
  == "1st 2nd 3rd 4th 11th 12th 21st 113th"
