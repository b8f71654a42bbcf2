// Reading and changing the counters. A run's own counter steps are taken in playback.stet.
part of macros

// A command can read a counter as it's carried out, for example to number a list. Each starts at 0.
pub fn Macros.counter(self, name: Str) -> Int { @counters.get(name) }

// Sets a counter now, and records that as a step.
pub fn Macros.set_counter(edit self, name: Str, value: Int) {
  claim @counter(name) == value
  claim every other: Text {
    other == name or @counter(other) == (old self).counter(other)
  }

  claim @has_recorded(:set_counter(name, value), since: old self)

  @counters.set(name, value)
  @record_step(:set_counter(name, value))
}

// Adds to a counter now, and records that as a step.
pub fn Macros.add_to_counter(edit self, name: Str, amount: Int) fails Problem {
  spec sum = (old self).counter(name) + amount

  claim succeeds == (Int.min_value() <= sum <= Int.max_value())
  claim if fails { fails :counter_overflow(full) and full == name }
  claim if fails { identical(self, old self) } else { @counter(name) == sum }
  claim every other: Text {
    other == name or @counter(other) == (old self).counter(other)
  }

  claim if succeeds {
    @has_recorded(:add_to_counter(name, amount), since: old self)
  }

  @counters.add(name, amount) catch _ { fail :counter_overflow(name) }
  @record_step(:add_to_counter(name, amount))
}
