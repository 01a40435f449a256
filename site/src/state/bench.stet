// The selector that's being taken apart.
import scan { ParseError }
import ../rules/parser { parse }
import ../rules/selector { Selector }

pub type Parsed = blank | broken(ParseError) | list(List<Selector>)

pub var text = ""
pub var rival = ""
var wanted_index = 0

pub live parsed = read(@text)
pub live selectors = if @parsed is :list(found) { found } else { List<Selector>() }

pub live rivals = read(@rival)

// A list is shown one selector at a time.
pub live index = if @wanted_index < @selectors.size { @wanted_index } else { 0 }
pub live selector: Selector? = @selectors.get(@index)

pub fn read(source: Str) -> Parsed {
  if source.is_blank() { return :blank }
  :list(parse(source) catch error { return :broken(error) })
}

pub fn set_text(source: Str) { @text = source }

pub fn set_rival(source: Str) { @rival = source }

pub fn choose(position: Int) { @wanted_index = position }
