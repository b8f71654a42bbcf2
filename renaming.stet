// Gives a macro, and the calls to it, a new name.

import ./calls { calls }
import ./steps { Library, Step }

pub fn callers_of<Command: Owned>(library: Library<Command>, name: Str) -> List<Text> {
  claim every caller: Text { result.has(caller) == calls(library, caller, name) }

  library.filter_map((caller, steps) => if has_call(steps, name) { caller } else { none })
}

fn has_call<Command: Owned>(steps: [Step<Command>], name: Str) -> Bool {
  steps.any(step => step is :call(called, _) and called == name)
}

pub fn rename_macro<Command: Owned>(edit library: Library<Command>, name: Str, new_name: Str) {
  proved require library.has(name) and not library.has(new_name)

  claim not library.has(name) and every each: Text {
    each == name or match (old library).get(if each == new_name { name } else { each[..] }) {
      some(before) =>
        library.get(each) is some(after) and identical(after[..], renamed(before, name, new_name))
      none => not library.has(each)
    }
  }

  for _, edit steps in library {
    invariant every each, before in old library {
      library.get(each) is some(now)
        and identical(
          now[..],
          if _rest.has(each) { before[..] } else { renamed(before, name, new_name) },
        )
    }

    rename_calls(edit steps, name, new_name)
  }

  library[new_name] = library.swap_remove(name) else panic("the caller has found it")
}

pub fn rename_calls<Command: Owned>(edit steps: List<Step<Command>>, name: Str, new_name: Str) {
  claim identical(steps, renamed(old steps, name, new_name))

  for edit step in steps {
    if step is :call(called, repeat) and called == name { step = :call(new_name, repeat) }
  }
}

// The same steps, but for the name in each call to this macro.
pub spec fn renamed<Command: Owned>(
  steps: [Step<Command>],
  name: Str,
  new_name: Str,
) -> [Step<Command>] {
  steps.map(step => match step {
    :call(called, repeat) if called == name => Step<Command>.call(new_name, repeat)
    else => step
  })
}
