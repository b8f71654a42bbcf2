import macros { Place, position_text }

// Words a position whose macros are named by these letters, and are each at a different step.
fn worded(names: Str) -> Text {
  var position = List<Place>()
  for step, name in names.char_list() {
    position.push(Place { macro_name: "{name}", step, pass: 0, repeat: :times(1) })
  }

  position_text(position)
}

// Hiding just one place would save no room, so five are shown in full.
test worded {
  ""         => ""
  "a"        => `"a" step 1`
  "abcd"     => `"a" step 1 > "b" step 2 > "c" step 3 > "d" step 4`
  "abcde"    => `"a" step 1 > "b" step 2 > "c" step 3 > "d" step 4 > "e" step 5`
  "abcdef"   => `"a" step 1 > "b" step 2 > (2 more calls) > "e" step 5 > "f" step 6`
  "abcdefgh" => `"a" step 1 > "b" step 2 > (4 more calls) > "g" step 7 > "h" step 8`
}
