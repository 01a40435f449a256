// What the screen makes of the sheets' layers.
import ./layers { Register, Tier }
import ./sheet { Sheet }

// `layers` has the layer of each of the sheets' namings.
pub type Screen { layers: List<List<Tier>> = [] }

pub fn Screen.new(sheet: Sheet) -> Screen {
  var screen = Screen {}, register = Register()
  for naming in sheet.namings {
    layer = register.mention(screen.layer(naming.outer), naming.names, naming.conditions)
    screen.layers.push(layer)
  }

  screen
}

pub fn Screen.layer(self, naming: Size?) -> List<Tier> {
  if naming is some(index) { @layers[index] } else { [] }
}
