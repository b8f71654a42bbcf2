import macros { Problem }

fn message(problem: Problem) -> Text { "{problem}" }

test message {
  :no_such_macro("m")        => `there's no macro named "m"`
  :no_such_steps(2, 5, 3)    => "2..5 isn't a range of the macro's steps, 0..3"
  :counter_overflow("n")     => `the counter "n" would overflow`
  :would_call_recording("m") => `that would call "m", which is being recorded`
  :report_due                => "the last command hasn't been reported as a success or a failure"
  :no_report_due             => "no command is waiting for a report"
  :already_recording         => "a macro is already being recorded"
  :not_recording             => "no macro is being recorded"
  :already_playing           => "a macro is already playing"
  :not_paused                => "no macro is paused at a prompt"
  :no_stop                   => "there's no stopped run to take up"
  :edited_since_run("m")     => `"m" has been edited since that run began`
  :name_taken("m")           => `there's already a macro named "m"`
  :name_being_recorded("m")  => `a macro named "m" is being recorded`
}
