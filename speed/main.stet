// Times the calls that have a lot to get through, and fails if one takes over a second. Its
// argument is how many macros to have. test/speed.sh runs it natively and as JavaScript.
import macros { Macros }
import tasks

const paste_size = 100_000

type Situation = idle | playing | stopped | recording
data TooSlow { time: Duration }

fn check_time(label: Str, start: MonotonicTime) {
  time = Clock.monotonic() - start
  Console.print("{time.ms()} ms to {label}")
  if time > 1s { fail TooSlow { time } }
}

// Returns a copy of the macros that's in this situation.
fn put_in(situation: Situation, take macros: Macros<Text>) -> Macros<Text> {
  if situation == :recording { macros.start_recording("new") }
  if situation != :idle { macros.play("tmp", step_budget: 0) }
  if situation != :playing {
    while macros.next() is not none {}
  }

  macros
}

fn rename(take macros: Macros<Text>) { macros.rename("tmp", "tick") }

fn time_renames(count: Int) {
  var all = Macros<Text>.new()
  all.define("tmp", [:command("u")])
  for number in 0..count {
    all.define("{number}", [:command("v"), :call("tmp", :times(1))])
  }

  for situation in Situation.all {
    macros = put_in(situation, copy all)
    var start = Clock.monotonic()
    rename(macros)
    check_time("rename among {count} callers while {situation}", start)

    start = Clock.monotonic()
    tasks.isolated(() => rename(macros))
    check_time("do that in an isolated task", start)
  }
}

fn join(earlier: Text, later: Text) -> Text? { earlier + later }

fn time_undo(has_counter: Bool) {
  var macros = Macros<Text>.new(join)
  macros.start_recording("new")
  for _ in 0..paste_size {
    macros.record("a")
    if has_counter { macros.add_to_counter("n", 1) }
  }

  start = Clock.monotonic()
  taken = macros.take_back_several(paste_size - 1)
  check_time("take back {taken} letters{if has_counter { " between counters" } else { "" }}", start)
}

fn main() {
  time_renames(Env.args().first()?.to_int() else panic("expected the number of macros"))
  time_undo(has_counter: false)
  time_undo(has_counter: true)
}
