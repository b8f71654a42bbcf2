import macros { Way }
import system { FakeLog, FakeStdout }

// A run prints its prompts, which only the first test reads.
with Console = FakeStdout.new()

test "the demo numbers a list, asks for amounts, undoes a runaway macro, and takes up a run" {
  var stdout = FakeStdout.new()
  code = with Console = edit stdout, Log = FakeLog.new() { main() }
  expect code == 0
  expect stdout.out.utf8_lossy() == """
    The run repeated until a failure at "number" step 4 (pass 2):
      1. flour
      2. sugar
      3. eggs
    How much? (at "amount" step 2 (pass 1 of 3))
    How much? (at "amount" step 2 (pass 2 of 3))
    The run was canceled at "amount" step 2 (pass 2 of 3):
      1. flour, 2 kg
      2. sugar
      3. eggs
    The run used up its step budget of 10 at "number" step 4 > "number" step 4 > "number" step 3:
      1. flour, 2 kg
      2. sugar4. 5. 6
      3. eggs
    After one undo:
      1. flour, 2 kg
      2. sugar
      3. eggs
    The run failed at "buy" step 1 (pass 2 of 3):
      milk to buy: 1
      pears 4
      figs: 6
      Thanks!
    Mended and taken up, it finished:
      milk to buy: 1
      pears to buy: 4
      figs to buy: 6
      Thanks!

    """
}

test "what's undone while recording isn't replayed" {
  var app = App.new(["", ""])
  app.macros.start_recording("m")
  app.type_in("ox")
  app.undo()
  app.type_in("k")
  _ = app.perform(:down(1))
  app.macros.stop_recording()
  app.macros.play("m")
  _ = app.play_on()
  expect app.buffer.lines == ["ok", "ok"]
}

test "an undo just after `play` leaves the text and the recording in step" {
  var app = App.new([""])
  app.macros.define("m", [:command(:insert("b"))])
  app.macros.start_recording("new")
  app.type_in("a")
  app.macros.play("m")
  app.undo()
  _ = app.play_on()
  expect app.buffer.lines == ["ab"]
  expect app.macros.recording?.steps is some([:command(:insert("a")), :call("m", _)])
}

type Key = edit_text(Edit) | down | count(i8) | play_signature | undo

test "a replay leaves the text as the person's own keys did" (keys: List<Key>) {
  lines: List<Text> = ["one", "two", "three", "four"]
  var app = App.new(lines)
  app.macros.define("signature", [:command(:line_end), :command(:insert(" (Ann)"))])
  app.macros.start_recording("keys")
  for key in keys {
    match key {
      :edit_text(change) => _ = app.perform(change)
      :down => _ = app.perform(:down(1))
      :count(amount) => app.macros.add_to_counter("number", amount)
      :play_signature => {
        app.macros.play("signature")
        _ = app.play_on()
      }
      :undo => app.undo()
    }
  }

  app.macros.stop_recording()
  typed = replace(edit app.buffer, Buffer { lines })
  app.macros.set_counter("number", 0)
  app.macros.play("keys")
  expect app.play_on()?.ending == :finished
  expect app.buffer == typed
}

test "undoing what was typed after a run leaves the run's work" {
  var app = App.new(["text"])
  app.macros.define("m", [:command(:insert("played "))])
  app.macros.play("m")
  _ = app.play_on()
  _ = app.perform(:insert("typed "))
  app.undo()
  expect app.buffer.lines == ["played text"]
  app.undo()
  expect app.buffer.lines == ["text"]
}

test "an undo at a prompt doesn't leave the rest of the run with no way back" {
  var app = App.new(["text"])
  app.macros.define("m", [:command(:insert("a")), :prompt("?"), :command(:insert("b"))])
  app.macros.play("m")
  _ = app.play_on()
  app.undo()
  app.macros.resume()
  _ = app.play_on()
  app.undo()
  expect app.buffer.lines == ["text"]
}

fn stopped_after_one_line() -> App {
  var app = App.new(["a", "b", "c"])
  app.macros.define("m", [:command(:line_end), :command(:insert("!")), :command(:down(1))])
  app.macros.play("m", :times(2), step_budget: 3)
  _ = app.play_on()
  expect app.buffer.lines == ["a!", "b", "c"]
  app
}

test "undoing a key keeps the stop, and the run that's taken up is undone by itself" {
  var app = stopped_after_one_line()
  app.type_in("x")
  app.undo()
  app.macros.take_up()
  _ = app.play_on()
  expect app.buffer.lines == ["a!", "b!", "c"]
  app.undo()
  expect app.buffer.lines == ["a!", "b", "c"]
}

test "undoing the run that left the stop forgets it" {
  var app = stopped_after_one_line()
  app.undo()
  expect app.buffer.lines == ["a", "b", "c"] and app.macros.stop_position() is none
}

test "undoing a later run forgets the stop only if that run left it, even at the same position" {
  var app = stopped_after_one_line()
  does_finish = each(true, false)
  app.macros.play("m", :times(if does_finish { 1 } else { 2 }), step_budget: 3)
  _ = app.play_on()
  app.undo()
  expect (app.macros.stop_position() is not none) == does_finish
  app.undo()
  expect app.macros.stop_position() is none
}

type Act =
  | key(Edit)
  | down
  | play(repeat_until_failure: Bool)
  | answer(Edit?)
  | cancel
  | undo
  | take_up(Way)

// Does one thing for the person, and returns whether that began something new for them to undo.
fn App.act(edit self, act: Act) -> Bool {
  was_playing = @macros.is_playing()
  var did_work = false
  match act {
    :key(change) => did_work = @perform(change)
    :down => did_work = @perform(:down(1))
    :play(until_failure) => if not was_playing {
      @macros.play("m", if until_failure { :until_failure } else { :times(1) }, step_budget: 7)
      did_work = true
    }
    :answer(input) => if @macros.is_paused() { @macros.resume(input) }
    :cancel => @macros.cancel()
    :undo => @undo()
    :take_up(way) => if not was_playing and @macros.stop_position() is not none {
      @macros.take_up(way, step_budget: 7)
      did_work = true
    }
  }

  _ = @play_on()
  did_work and not was_playing
}

test "each undo takes back one key or one whole run, and nothing else" (acts: List<Act>) {
  var app = App.new(["one", "two", "three"]), earlier = List<Buffer>()
  app.macros.define("m", [:command(:insert("a")), :prompt("?"), :command(:down(1))])

  // At the end, everything that's left is undone too.
  for act in acts + [Act.cancel] + List.filled(acts.size, Act.undo) {
    before = copy app.buffer
    is_new = app.act(act)
    if is_new { earlier.push(before) }
    if act is :undo {
      expect app.buffer == if app.macros.is_playing() { before } else { earlier.pop() else before }
    }
  }
}
