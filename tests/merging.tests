import macros { Macros }

type Edit = insert(Text) | move(Int)

fn merge_edits(earlier: Edit, later: Edit) -> Edit? {
  match (earlier, later) {
    (:insert(first), :insert(second)) => :insert(first + second)
    (:move(first), :move(second)) => :move(first + second)
    else => none
  }
}

test "a run of small steps becomes one step" {
  var macros = Macros<Edit>.new(merge_edits)
  macros.start_recording("m")
  for typed in ["a", "b", "c"] { macros.record(:insert(typed)) }
  for distance in [-1, -1] { macros.record(:move(distance)) }
  macros.record(:insert("d"))
  macros.stop_recording()
  expect macros.steps_of("m")
    is some([:command(:insert("abc")), :command(:move(-2)), :command(:insert("d"))])
}

test "commands aren't merged across another kind of step, or from one recording to the next" {
  var macros = Macros<Edit>.new(merge_edits)
  macros.start_recording("first")
  macros.record(:move(1))
  macros.stop_recording()

  macros.start_recording("second")
  macros.record(:move(2))
  macros.play("first", :times(0))
  while macros.next() is not none {}
  macros.record(:move(3))
  macros.stop_recording()
  expect macros.steps_of("second") is some([:command(:move(2)), :call(_, _), :command(:move(3))])
}
