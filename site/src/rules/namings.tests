import ./samples { sheet_of }
import ./screen { Screen }
import ./verdict { Verdict }

// Whether the layer y comes after x, when something else may mention it first.
fn is_y_later(opening: Str) -> Verdict {
  sheet = sheet_of("{opening}\n" + `@layer x { a { top: 0 } } @layer y { a { top: 0 } }`)
  screen = Screen(sheet, none)
  layers.is_later(screen.layer(sheet.rules[1].layer), screen.layer(sheet.rules[0].layer))
}

test is_y_later {
  `@layer x.y;`                    => :yes
  `@layer y, x;`                   => :no
  `b { @layer y { } }`             => :no
  `@container (a) { @layer y; }`   => :no
  `@import url(layer) LAYER(y);`   => :no
  `@import "layer(y)";`            => :yes
  `@import "a" layer(y) print;`    => :undecided
  `b { } @import "a" layer(y);`    => :undecided
  `@supports (a: b) { @layer y; }` => :undecided
  `b:bogus { @layer y { } }`       => :undecided
  `@scope (b) { @layer y; }`       => :undecided
}
