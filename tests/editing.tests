import ./helpers { commands, one_macro }

test "macros are defined, replaced, listed and removed" {
  var macros = one_macro(commands("abc"))
  macros.define("m", commands("x"))
  macros.define("empty", [])
  expect macros.names() == ["empty", "m"]
  expect macros.remove("m") == commands("x")
  expect macros.remove("m") is none and macros.steps_of("m") is none
  expect macros.names() == ["empty"]
}

test "steps are inserted, replaced and deleted" {
  (from, to, added, expected) =
    each((0, 0, "x", "xabc"), (3, 3, "x", "abcx"), (1, 2, "xy", "axyc"), (0, 3, "", ""))

  var macros = one_macro(commands("abc"))
  macros.replace_steps("m", from, to, commands(added))
  expect macros.steps_of("m") == commands(expected)
}

test "an edit outside the macro is refused, and changes nothing" {
  (from, to) = each((-1, 0), (2, 1), (0, 4), (Int.min_value(), Int.max_value()))
  var macros = one_macro(commands("abc"))
  expect macros.replace_steps("m", from, to, []) fails :no_such_steps(a, b, 3)
    and (a, b) == (from, to)
  expect macros.replace_steps("other", 0, 0, []) fails :no_such_macro("other")
  expect macros.steps_of("m") == commands("abc") and macros.names() == ["m"]
}
