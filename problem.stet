// Why a call was refused. A call that's refused changes nothing.
pub type Problem =
  | no_such_macro(name: Text)
  | no_such_steps(from: Int, to: Int, size: Size)
  | already_recording
  | not_recording
  | already_playing
  | would_call_recording(name: Text)
  | report_due
  | no_report_due
  | not_paused
  | counter_overflow(name: Text)
  | no_stop
  | edited_since_run(name: Text)
  | name_taken(name: Text)
  | name_being_recorded(name: Text)

pub Problem is Shown {
  fn text(self) -> Text {
    match self {
      :no_such_macro(name) => "there's no macro named \"{name}\""
      :no_such_steps(from, to, size) => "{from}..{to} isn't a range of the macro's steps, 0..{size}"
      :already_recording => "a macro is already being recorded"
      :not_recording => "no macro is being recorded"
      :already_playing => "a macro is already playing"
      :would_call_recording(name) => "that would call \"{name}\", which is being recorded"
      :report_due => "the last command hasn't been reported as a success or a failure"
      :no_report_due => "no command is waiting for a report"
      :not_paused => "no macro is paused at a prompt"
      :counter_overflow(name) => "the counter \"{name}\" would overflow"
      :no_stop => "there's no stopped run to take up"
      :edited_since_run(name) => "\"{name}\" has been edited since that run began"
      :name_taken(name) => "there's already a macro named \"{name}\""
      :name_being_recorded(name) => "a macro named \"{name}\" is being recorded"
    }
  }
}
