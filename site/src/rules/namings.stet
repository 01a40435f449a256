// Finds the layers that an at-rule mentions. screen.stet later puts them in order, for one width.
import ./at_rules { Effect }
import ./components { tidied, token_at }
import ./layers
import ./syntax { AtRule }

// A mention of a layer, which only counts if `conditions` hold. `outer` is the index of the naming
// whose block it's in.
pub data Naming { outer: Size?, names: List<Text>, conditions: List<Text> }

// Where an at-rule stands. It's `at_the_top` of its block if an @import is allowed there.
pub type Site = at_the_top | further_down | in_a_style_rule

// `outer` and `conditions` are those of the block that the at-rule is in.
pub fn made_by(
  rule: AtRule,
  effect: Effect,
  site: Site,
  outer: Size?,
  conditions: [Text],
) -> List<Naming> {
  (mentioned, is_sure): (List<List<Text>>, Bool) = match effect {
    :opens_a_layer(names) => ([names], true)

    // Chromium ignores a list of layers inside a style rule, and the standard allows it.
    :lists_layers(list) => (copy list, site != :in_a_style_rule)

    // An @import takes its layer's place in the order, loaded or not. But it may have conditions of
    // its own, and a browser ignores one that comes late, unless it was pasted from the top of
    // another file.
    :imports if imported_layer(rule.prelude) is some((names, own_conditions)) =>
      ([names], site == :at_the_top and own_conditions.is_empty())
    else => return []
  }

  needed = conditions + if is_sure { [] } else { [rule.heading()] }
  mentioned.map(names => Naming { outer, names, conditions: needed })
}

// Returns the name in `layer(…)`, and what follows it.
fn imported_layer(prelude: Str) -> (List<Text>, Text)? {
  var at: Size = 0
  while at < prelude.size {
    end = token_at(prelude, at).end
    if prelude[at..end].equals_no_case_ascii("layer")
        and prelude[end..].strip_prefix("(") is some(inside)
        and inside.cut(')') is (name, some(rest))
        and layers.read_names(name) is some([names]) {
      return (names, tidied(rest))
    }

    at = end
  }

  none
}
