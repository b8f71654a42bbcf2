// Named numbers that last from one run to the next. Each starts at 0.

pub data Overflow {}

pub type Counters { values: Map<Text, Int> }

pub fn Counters.new() -> Counters { Counters { values: Map() } }

pub fn Counters.get(self, name: Str) -> Int { @values.get(name) else 0 }

pub fn Counters.set(edit self, name: Str, value: Int) {
  claim identical(@all(), (old self).all().with_entry(name, value))

  @values[name] = value
}

pub fn Counters.add(edit self, name: Str, amount: Int) fails Overflow {
  spec sum = (old self).get(name) + amount

  claim succeeds == (Int.min_value() <= sum <= Int.max_value())
  claim if fails {
    identical(self, old self)
  } else {
    identical(@all(), (old self).all().with_entry(name, sum))
  }

  @set(name, @get(name).checked_add(amount) else fail Overflow {})
}

pub spec fn Counters.all(self) -> SpecMap<Text, Int> {
  claim every name: Text { @get(name) == (result.get(name) else 0) }

  SpecMap.of(@values)
}
