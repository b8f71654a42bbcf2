// Reading and editing the macros by name.
part of macros

// The rule for every method but the edits below: a macro that had steps still has some, and they
// haven't been replaced with steps that lead back to it.
pub spec fn Macros.has_spoiled_no_macro(self, since: Macros<Command>) -> Bool {
  every name: Text {
    if since.steps_of(name) is some(before) and not before.is_empty() {
      @steps_of(name) is some(after)
        and not after.is_empty()
        and (identical(after, before) or not has_chain_from(@library, after, name))
    }
  }
}

// Returns the names of all the macros, sorted.
pub fn Macros.names(self) -> List<Text> {
  claim result.is_sorted()
  claim every name: Text { result.has(name) == (@steps_of(name) is not none) }
  claim every name in result { result.count(each => each == name) == 1 }

  @library.keys().sorted()
}

pub fn Macros.steps_of(self, name: Str) -> [Step<Command>]? { (try @library.get(name))[..] }

fn Macros.has_steps(self, name: Str) -> Bool { @steps_of(name) is some([_, ..]) }

// Adds a macro, or replaces the one that has this name.
pub fn Macros.define(edit self, name: Str, take new_steps: List<Step<Command>>) {
  claim identical(@steps_of(name), some(old new_steps[..]))
  claim every other: Text {
    other == name or identical(@steps_of(other), (old self).steps_of(other))
  }

  claim @counts_as_edited(each => each == name, since: old self)

  @note_edit(name)
  @library.edit_value(library => library[name] = new_steps)
}

// Puts new steps in place of those in from..to. An empty range inserts, and no new steps deletes.
pub fn Macros.replace_steps(edit self, name: Str, from: Int, to: Int, new_steps: [Step<Command>])
    fails Problem {
  claim succeeds == ((old self).steps_of(name) is some(before) and 0 <= from <= to <= before.size)
  claim if fails { identical(self, old self) }
  claim if fails {
    match (old self).steps_of(name) {
      none => fails :no_such_macro(missing) and missing == name
      some(before) => fails :no_such_steps(a, b, size) and (a, b, size) == (from, to, before.size)
    }
  }

  claim if succeeds and (old self).steps_of(name) is some(before) {
    @steps_of(name) is some(after) and identical(after, before[..from] + new_steps + before[to..])
  }

  claim every other: Text {
    other == name or identical(@steps_of(other), (old self).steps_of(other))
  }

  claim if succeeds { @counts_as_edited(each => each == name, since: old self) }

  current = @steps_of(name) else fail :no_such_macro(name)
  if not (0 <= from <= to <= current.size) { fail :no_such_steps(from, to, current.size) }
  @define(name, current[..from] + new_steps + current[to..])
}

// Removes a macro and returns its steps, or none if there's no such macro.
pub fn Macros.remove(edit self, name: Str) -> List<Step<Command>>? {
  claim match (old self).steps_of(name) {
    some(before) => result is some(removed) and identical(removed[..], before)
    none => result is none
  }

  claim @steps_of(name) is none
  claim every other: Text {
    other == name or identical(@steps_of(other), (old self).steps_of(other))
  }

  claim @counts_as_edited(each => each == name, since: old self)

  @note_edit(name)
  @library.edit_value(library => library.swap_remove(name))
}

// Gives a macro a new name, and has every call to it use that name, even in a recording that's
// under way. That recording keeps its own name.
pub fn Macros.rename(edit self, name: Str, new_name: Str) fails Problem {
  claim if (old self).steps_of(name) is none {
    fails :no_such_macro(missing) and missing == name
  } else if new_name == name {
    succeeds
  } else if (old self).steps_of(new_name) is not none {
    fails :name_taken(taken) and taken == new_name
  } else if old @recording?.name == new_name {
    fails :name_being_recorded(taken) and taken == new_name
  } else {
    succeeds
  }

  claim if fails or new_name == name { identical(self, old self) }

  // Apart from that name, every macro keeps just the steps that it had, and so does a recording.
  claim if succeeds and new_name != name {
    @steps_of(name) is none and every each: Text {
      each == name or match (old self).steps_of(if each == new_name { name } else { each[..] }) {
        some(before) => identical(@steps_of(each), some(renamed(before, name, new_name)))
        none => @steps_of(each) is none
      }
    }
  }

  claim @recording?.name == old @recording?.name
  claim if succeeds and new_name != name {
    identical(@given(), renamed((old self).given(), name, new_name))
      and identical(
        @recording?.steps else [],
        renamed(old @recording?.steps else [], name, new_name),
      )
  }

  // No macro is left calling the old name.
  claim if succeeds and new_name != name {
    every caller: Text { not calls(@library, caller, name) }
  }

  // It counts as an edit of just the two names and the callers.
  claim if succeeds and new_name != name {
    @counts_as_edited(
      each => each == name or each == new_name or calls(old @library, each, name),
      since: old self,
    )
  }

  if not @library.has(name) { fail :no_such_macro(name) }
  if new_name == name { return }
  if @library.has(new_name) { fail :name_taken(new_name) }

  // Saving the recording would replace this macro, perhaps with just a call to itself.
  if @recording?.name == new_name { fail :name_being_recorded(new_name) }

  if edit @recording is some(recording) {
    @history.rename_calls(edit recording.steps, name, new_name, @merge)
  }

  @note_edit_of_callers(name)
  @note_edit(name)
  @note_edit(new_name)
  @library.edit_value(library => rename_macro(edit library, name, new_name))
}
