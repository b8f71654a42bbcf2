// Gives the calls to a macro its new name.

import ./steps { Step }

pub fn has_call<Command: Owned>(steps: [Step<Command>], name: Str) -> Bool {
  steps.any(step => step is :call(called, _) and called == name)
}

pub fn rename_calls<Command: Owned>(edit steps: List<Step<Command>>, name: Str, new_name: Str) {
  claim identical(steps, renamed(old steps, name, new_name))

  for edit step in steps {
    if step is :call(called, repeat) and called == name { step = :call(new_name, repeat) }
  }
}

// The same steps, but for the name in each call to this macro.
pub spec fn renamed<Command: Owned>(
  steps: [Step<Command>],
  name: Str,
  new_name: Str,
) -> [Step<Command>] {
  steps.map(step => match step {
    :call(called, repeat) if called == name => Step<Command>.call(new_name, repeat)
    else => step
  })
}
