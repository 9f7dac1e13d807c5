// The constraints that look at one value, and at no other schema.

import ./number { Number }
import ./value { Kind, Value, find_largest }

// As in JSON Schema, a rule about one kind of value lets every other kind pass.
pub type Rule =
  | types(List<Type>)
  | values(List<Value>)
  | bound(Bound)
  | multiple_of(Number)
  | multiple_of_all(List<Number>, Frozen<Number>)  // It's written as their least common multiple.
  | at_least(Measure, Int)
  | at_most(Measure, Int)
  | unique_items
  | required(Text)

pub type Type = null | boolean | integer | number | string | array | object

pub type Side = lower | upper

pub data Bound { side: Side, limit: Number, is_exclusive: Bool = false }

// What a size counts.
pub type Measure = characters | items | properties

pub table covers(declared: Type, kind: Kind) -> Bool {
  :null               | :null     => true
  :boolean            | :boolean  => true
  :integer or :number | :integer  => true
  :number             | :fraction => true
  :string             | :string   => true
  :array              | :array    => true
  :object             | :object   => true
  _                   | _         => false
}

// What it means for a value to satisfy a rule.
pub spec fn satisfies(value: Value, rule: Rule) -> Bool {
  match rule {
    :types(types) => any declared in types { covers(declared, value.kind()) }
    :values(values) => values.has(value)
    :bound(bound) => if value is :number(amount) { is_within(amount, bound) } else { true }
    :multiple_of(step) => if value is :number(amount) { is_multiple(amount, step) } else { true }
    :multiple_of_all(steps, _) => every step in steps {
      if value is :number(amount) { is_multiple(amount, step) } else { true }
    }
    :at_least(measure, count) => if measure.of(value) is some(size) { size >= count } else { true }
    :at_most(measure, count) => if measure.of(value) is some(size) { size <= count } else { true }
    :unique_items => if value is :array(items) { are_distinct(items) } else { true }
    :required(name) => if value is :object(members) {
      any member in members { member.name == name }
    } else {
      true
    }
  }
}

pub spec fn is_within(amount: Number, bound: Bound) -> Bool {
  if amount == bound.limit { return not bound.is_exclusive }

  match bound.side {
    :lower => bound.limit.is_below(amount)
    :upper => amount.is_below(bound.limit)
  }
}

// The proofs need only that this always gives the same answer. Its arithmetic is tested.
spec fn is_multiple(amount: Number, step: Number) -> Bool {
  opaque
  if amount.is_multiple_of(step) returns answer { answer }
}

// Returns the Int that an Int has to be a multiple of, to be a multiple of this step.
pub fn divisor_for(step: Number) -> Int? {
  claim if result is some(divisor) {
    divisor > 0 and every whole: Int {
      satisfies(:number(:int(whole)), :multiple_of(step)) == (whole % divisor == 0)
    }
  }

  step.whole_step()
}

spec fn are_distinct(items: [Value]) -> Bool {
  every later in 0..items.size {
    every earlier in 0..later { items[earlier] != items[later] }
  }
}

pub fn Rule.accepts(self, value: Value) -> Bool {
  claim result == satisfies(value, self)

  match (self, value) {
    (:types(types), _) => types.any(declared => covers(declared, value.kind()))
    (:values(values), _) => values.has(value)
    (:bound(bound), :number(amount)) => bound.admits(amount)
    (:multiple_of(step), :number(amount)) => amount.is_multiple_of(step)
    (:multiple_of_all(steps, _), :number(amount)) => steps.all(step => amount.is_multiple_of(step))
    (:at_least(measure, count), _) => not (measure.of(value) is some(size) and size < count)
    (:at_most(measure, count), _) => not (measure.of(value) is some(size) and size > count)
    (:unique_items, :array(items)) => has_no_repeats(items)
    (:required(name), :object(members)) => members.any(member => member.name == name)
    else => true
  }
}

fn Bound.admits(self, amount: Number) -> Bool {
  claim result == is_within(amount, self)

  match (@side, @is_exclusive) {
    (:lower, false) => not amount.is_below(@limit)
    (:lower, true) => @limit.is_below(amount)
    (:upper, false) => not @limit.is_below(amount)
    (:upper, true) => amount.is_below(@limit)
  }
}

pub fn Measure.kind(self) -> Kind {
  match self {
    :characters => :string
    :items => :array
    :properties => :object
  }
}

// Returns the value's size, or none if it's of a kind that this doesn't measure.
pub fn Measure.of(self, value: Value) -> Int? {
  match (self, value) {
    (:characters, :string(text)) => text.char_count()
    (:items, :array(items)) => items.size
    (:properties, :object(members)) => members.size
    else => none
  }
}

// Hashing an item takes as long as the item is large, which would add up over the levels of a deep
// value. So the largest is only compared with the others, which stops at the end of the smaller.
fn has_no_repeats(items: [Value]) -> Bool {
  claim result == are_distinct(items)

  largest = find_largest(items) else return true
  var seen = Set<Value>()
  for at, item in items {
    invariant every other: Value {
      seen.has(other) == any earlier in 0..at { earlier != largest and items[earlier] == other }
    }

    invariant every earlier in 0..at { earlier == largest or items[earlier] != items[largest] }

    if at == largest { continue }
    if item == items[largest] or seen.has(item) { return false }
    seen.add(item)
  }

  true
}
