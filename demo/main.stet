// Adds macros to a tiny editor. To use your own, start from `perform` and `play_on`.
import macros { Macros, Outcome, position_text }
import ./editor { Buffer, Edit, merge_edits }

// The text as it was before one edit or one whole run.
data UndoEntry { buffer: Buffer, left_stop: Bool = false }

type App {
  buffer: Buffer,
  macros: Macros<Edit>,
  undo_stack: List<UndoEntry> = [],
  is_in_undo_group: Bool = false,
}

fn App.new(take lines: List<Text>) -> App {
  App { buffer: Buffer { lines }, macros: Macros<Edit>.new(merge_edits) }
}

// Every edit comes through here, whether it was typed or replayed.
fn App.perform(edit self, change: Edit) -> Bool {
  before: Buffer? = if @is_in_undo_group { none } else { @buffer }
  if not @buffer.apply(change, @macros.counter("number")) { return false }

  // An edit outside a run is undone by itself, or it would go with the run before it.
  if before is some(earlier) { @undo_stack.push(UndoEntry { buffer: earlier }) }
  @macros.record(change)
  true
}

// Plays until the run ends, and returns how. Returns none if it pauses first.
fn App.play_on(edit self) -> Outcome? {
  while @macros.next() is some(event) {
    match event {
      :begin_undo_group => {
        @undo_stack.push(UndoEntry { buffer: @buffer })
        @is_in_undo_group = true
      }
      :command(change) => {
        succeeded = @perform(change)
        @macros.report(succeeded)
      }
      :prompt(label) => Console.print("{label} (at {position_text(@macros.position())})")
      :end_undo_group(outcome) => {
        @is_in_undo_group = false
        @undo_stack[@undo_stack.size - 1].left_stop = @macros.last_run_left_stop
        return outcome
      }
    }
  }

  none
}

// Nothing can be undone during a run. The rest of the run would have no way back, and a recording
// would keep what was undone.
fn App.undo(edit self) {
  if @macros.is_playing() { return }
  UndoEntry { buffer, left_stop } = @undo_stack.pop() else return
  @buffer = buffer
  _ = @macros.take_back()

  // Taking the run up would now go on from work that's no longer there.
  if left_stop { @macros.forget_stop() }
}

fn App.type_in(edit self, text: Str) {
  for letter in text.chars { _ = @perform(:insert("{letter}")) }
}

fn App.show(self, heading: Str) {
  Console.print(heading)
  for line in @buffer.lines { Console.print("  {line}") }
}

// Numbers the first line by hand, and has a macro do the rest.
fn number_lines(edit app: App) {
  app.macros.start_recording("number")
  app.macros.add_to_counter("number", 1)
  _ = app.perform(:insert_number)
  app.type_in(". ")
  _ = app.perform(:down(1))
  app.macros.stop_recording()

  app.macros.play("number", :until_failure)
  if app.play_on() is some(outcome) { app.show("The run {outcome}:") }
}

// Writes a macro that asks for input, answers it once, and cancels it the second time.
fn add_amounts(edit app: App) {
  app.macros.define("amount", [:command(:line_end), :prompt("How much?"), :command(:down(1))])
  app.buffer = Buffer { lines: app.buffer.lines }
  app.macros.play("amount", :times(3))
  _ = app.play_on()
  app.macros.resume(:insert(", 2 kg"))
  _ = app.play_on()
  app.macros.cancel()
  if app.play_on() is some(outcome) { app.show("The run was {outcome}:") }
}

// Edits a macro so that it calls itself before it moves on, and so never ends.
fn run_away(edit app: App) {
  app.macros.replace_steps("number", 3, 3, [:call("number", :times(1))])
  app.macros.play("number", step_budget: 10)
  if app.play_on() is some(outcome) { app.show("The run {outcome}:") }
  app.undo()
  app.show("After one undo:")
}

// Plays a macro that fails on a line with no colon, adds one by hand, and takes the run up.
fn mend_and_take_up(edit app: App) {
  app.macros.define("buy", [:command(:find(":")), :command(:insert(" to buy")), :command(:down(1))])
  app.macros.play("buy", :times(3))
  if app.play_on() is some(outcome) { app.show("The run {outcome}:") }
  _ = app.perform(:find(" "))
  app.type_in(":")
  app.macros.take_up()
  if app.play_on() is some(outcome) { app.show("Mended and taken up, it {outcome}:") }
}

fn main() {
  var app = App.new(["flour", "sugar", "eggs"])
  number_lines(edit app)
  add_amounts(edit app)
  run_away(edit app)

  var shopping = App.new(["milk: 1", "pears 4", "figs: 6", "Thanks!"])
  mend_and_take_up(edit shopping)
}
