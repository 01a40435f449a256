test lead_in {
  ""                     => :nothing
  "a \{}; "              => :nothing
  "a \{}\n\u{feff}"      => :nothing
  "// see .nav\n"        => :comment_above
  "/* a; h1,\n\n"        => :comment_above
  "@import 'a'\n"        => :slip_above
  "a \{ top: 0\n"        => :slip_above
  "*/\n"                 => :slip_above
  "// note\n.nav\n"      => :selector_above
  "h1,\n"                => :selector_above
  "nav >\n"              => :selector_above
  "/* a\nother things\n" => :words_above
  "/* a\nand so on.\n"   => :words_above
  "// note\nnav "        => :selector_beside
  "a..b "                => :selector_beside
  "// note "             => :slip_beside
  "<style>"              => :slip_beside
  "@import'a'"           => :slip_beside
  "// nav"               => :joined_to_a_slip
  "a \{ content: '"      => :joined_to_a_slip
  "// .nav "             => :selector_after_slip
}
