// What a screen's width makes of the sheets' conditions and layers. It's kept apart from reading
// and matching, so that a new width needs neither again.
import ./layers { Register, Tier }
import ./media { Width, verdict_at }
import ./queries
import ./sheet { Sheet }
import ./verdict { Verdict }

// `layers` has the layer of each of the sheets' namings.
pub type Screen { verdicts: Map<Text, Verdict> = Map(), layers: List<List<Tier>> = [] }

pub fn Screen.new(sheet: Sheet, width: Width?) -> Screen {
  // Only a media query is ever settled, and only if there's a width.
  claim every condition: Text {
    result.verdict(condition)
      == if width is some(pixels) and sheet.queries.get(condition) is some(text) {
        verdict_at(queries.read(text), pixels)
      } else {
        :undecided
      }
  }

  var screen = Screen {}, register = Register()
  if width is some(pixels) {
    for condition, text in sheet.queries {
      screen.verdicts[condition] = verdict_at(queries.read(text), pixels)
    }
  }

  for naming in sheet.namings {
    outer = screen.layer(naming.outer)
    layer = if screen.rules_out(naming.conditions) {
      // It gets a name to be listed by, but takes no place in the order.
      var unused = Register()
      unused.mention(outer, naming.names, [])
    } else {
      register.mention(outer, naming.names, screen.those(naming.conditions, :undecided))
    }

    screen.layers.push(layer)
  }

  screen
}

pub fn Screen.layer(self, naming: Size?) -> List<Tier> {
  if naming is some(index) { @layers[index] } else { [] }
}

pub fn Screen.verdict(self, condition: Str) -> Verdict { @verdicts.get(condition) else :undecided }

pub fn Screen.those(self, conditions: [Text], verdict: Verdict) -> List<Text> {
  conditions.filter(condition => @verdict(condition) == verdict)
}

pub fn Screen.rules_out(self, conditions: [Text]) -> Bool {
  conditions.any(condition => @verdict(condition) == :no)
}

pub fn Screen.meets(self, conditions: [Text]) -> Bool {
  conditions.all(condition => @verdict(condition) == :yes)
}
