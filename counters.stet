// Named numbers that last from one run to the next. Each starts at 0.

pub data Overflow {}

pub type Counters { values: Map<Text, Int> }

pub fn Counters.new() -> Counters { Counters { values: Map() } }

pub fn Counters.get(self, name: Str) -> Int { @values.get(name) else 0 }

pub fn Counters.set(edit self, name: Str, value: Int) { @values[name] = value }

pub fn Counters.add(edit self, name: Str, amount: Int) fails Overflow {
  @set(name, @get(name).checked_add(amount) else fail Overflow {})
}
