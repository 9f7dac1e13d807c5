// The JSON values that schemas judge.

import json

import ./number { Number }

pub type Value =
  | null
  | boolean(Bool)
  | number(Number)
  | string(Text)
  | array(List<Value>)
  | object(Members)

pub data Member { name: Text, value: Value }

// They're sorted by name, so `==` is JSON's own equality. No name is repeated, so a property is the
// same whether `properties` or `additionalProperties` finds it.
pub type Members = List<Member> where have_rising_names(it)

fn have_rising_names(members: [Member]) -> Bool {
  claim if result {
    every later in 0..members.size {
      every earlier in 0..later { members[earlier].name < members[later].name }
    }
  }

  for at in 1..members.size {
    if not (members[at - 1].name < members[at].name) { return false }
  }

  true
}

// Every value is of exactly one kind.
pub type Kind = null | boolean | integer | fraction | string | array | object

pub fn Value.kind(self) -> Kind {
  match self {
    :null => :null
    :boolean(_) => :boolean
    :number(amount) => if amount.is_whole() { :integer } else { :fraction }
    :string(_) => :string
    :array(_) => :array
    :object(_) => :object
  }
}

// Anything inside a value weighs less than the value does, which is why checking one ends.
pub spec fn weight(value: Value) -> Int {
  claim result > 0
  claim if value is :array(items) {
    every item in items { weight(item) < result }
  }

  claim if value is :object(members) {
    every member in members { weight(member.value) < result }
  }

  match value {
    :array(items) => 1 + items.sum(item => weight(item))
    :object(members) => 1 + members.sum(member => weight(member.value))
    else => 1
  }
}

// Returns the position of a value that's at least half as large as any other. It doesn't go through
// much more of that one than of the next largest.
pub fn find_largest(values: [Value]) -> Size? {
  claim if result is some(at) { at < values.size } else { values.is_empty() }

  if values.is_empty() { return none }

  var rivals = List.filled_by(values.size, at => Size(at)), largest: Size = 0, limit = 1

  // allow(may-not-terminate): the limit doubles until no value is over it.
  while rivals.size > 1 {
    rivals.retain(at => values[at].size_up_to(limit) > limit)
    largest = rivals.first() else largest
    limit *= 2
  }

  largest
}

// Counts the values and the bytes of text in this one, but stops once the count is over the limit.
// allow(may-not-terminate): it walks a tree.
fn Value.size_up_to(self, limit: Int) -> Int {
  var size = 1
  match self {
    :null | :boolean(_) | :number(:int(_)) => {}
    :number(:fraction(_, decimal) | :huge(decimal)) => size += decimal.digits.size
    :string(text) => size += text.size
    :array(items) => for item in items {
      if size > limit { break }
      size += item.size_up_to(limit - size)
    }
    :object(members) => for member in members {
      if size > limit { break }
      size += member.name.size + member.value.size_up_to(limit - size)
    }
  }

  size
}

// allow(may-not-terminate): it walks JSON, whose depth the parser has limited.
pub fn read(node: json.Node) -> Value fails json.Error {
  match node.value() {
    :null => :null
    :bool(flag) => :boolean(flag)
    :number(_) => :number(read_number(node))
    :text(text) => :string(text)
    :list(items) => :array(items.map(item => read(item)))
    :object(entries) => {
      var members = entries.map(entry => Member { name: entry.name, value: read(entry.value) })
      members.sort_by(member => member.name[..])
      :object(members)
    }
    :missing | :raw => fail node.error("must be a JSON value")
  }
}

pub fn read_number(node: json.Node) -> Number {
  :number(source) = node.value() else fail node.error("must be a number")
  number.parse(source) else fail node.error("has an exponent that doesn't fit in 32 bits")
}

pub fn Value.json(self) -> Text {
  match self {
    :null => "null"
    :boolean(flag) => "{flag}"
    :number(amount) => amount.json()
    :string(text) => json.quote(text)
    :array(items) => "[{items.map(item => item.json()).join(",")}]"
    :object(members) => "\{{members.map(member => member.json()).join(",")}}"
  }
}

fn Member.json(self) -> Text { "{json.quote(@name)}:{@value.json()}" }
