test read_names {
  `a.b , C` => [["a", "b"], ["C"]]
  `a\.b`    => [["a.b"]]
  `a b`     => none
  `a .b`    => none
  `a.`      => none
  `a,`      => none
}

test "a layer keeps the place of its first mention, and its own rules follow those nested in it" {
  var register = Register()
  inner = register.mention([], ["base", "reset"], [])
  theme = register.mention([], ["theme"], [])
  base = register.mention([], ["base"], [])
  other = register.mention(base, ["theme"], [])
  ordered = [inner, other, base, theme, []]
  for early, a in ordered {
    for late, b in ordered {
      expect is_later(b, a) == if late > early { :yes } else { :no }
    }
  }

  expect label(other) == "base.theme"
}

test "each unnamed layer is a new one" {
  var register = Register()
  first = register.mention([], [""], [])
  expect is_later(register.mention([], [""], []), first) == :yes and label(first) == "(unnamed)"
}

test "a mention under a condition leaves the order undecided, except under that condition" {
  var register = Register()
  _ = register.mention([], ["b"], ["@media print"])
  a = register.mention([], ["a"], [])
  b = register.mention([], ["b"], [])
  expect is_later(b, a) == :undecided and is_later(a, b) == :undecided
  expect order_doubts(a, b) == ["@media print"] and is_later_by_default(b, a)
  expect is_later(a, register.mention([], ["b"], ["@supports (x)", "@media print"])) == :yes
  expect is_later(register.mention([], ["c"], []), b) == :yes
}
