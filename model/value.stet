// The JSON values that schemas judge.

import json

import ./number { Number }

// An object's members are sorted by name, so `==` is JSON's own equality.
pub type Value =
  | null
  | boolean(Bool)
  | number(Number)
  | string(Text)
  | array(List<Value>)
  | object(List<Member>)

pub data Member { name: Text, value: Value }

// Every value is of exactly one kind.
pub type Kind = null | boolean | integer | fraction | string | array | object

pub fn Value.kind(self) -> Kind {
  match self {
    :null => :null
    :boolean(_) => :boolean
    :number(amount) => if amount.is_whole() { :integer } else { :fraction }
    :string(_) => :string
    :array(_) => :array
    :object(_) => :object
  }
}

// Anything inside a value weighs less than the value does, which is why checking one ends.
pub spec fn weight(value: Value) -> Int {
  claim result > 0
  claim if value is :array(items) {
    every item in items { weight(item) < result }
  }

  claim if value is :object(members) {
    every member in members { weight(member.value) < result }
  }

  match value {
    :array(items) => 1 + items.sum(item => weight(item))
    :object(members) => 1 + members.sum(member => weight(member.value))
    else => 1
  }
}

// allow(may-not-terminate): it walks JSON, whose depth the parser has limited.
pub fn read(node: json.Node) -> Value fails json.Error {
  match node.value() {
    :null => :null
    :bool(flag) => :boolean(flag)
    :number(_) => :number(read_number(node))
    :text(text) => :string(text)
    :list(items) => :array(items.map(item => read(item)))
    :object(entries) => {
      var members = entries.map(entry => Member { name: entry.name, value: read(entry.value) })
      members.sort_by(member => member.name[..])
      :object(members)
    }
    :missing | :raw => fail node.error("must be a JSON value")
  }
}

pub fn read_number(node: json.Node) -> Number {
  :number(source) = node.value() else fail node.error("must be a number")
  number.parse(source) else fail node.error("has an exponent that doesn't fit in 32 bits")
}

pub fn Value.json(self) -> Text {
  match self {
    :null => "null"
    :boolean(flag) => "{flag}"
    :number(amount) => amount.json()
    :string(text) => json.quote(text)
    :array(items) => "[{items.map(item => item.json()).join(",")}]"
    :object(members) => "\{{members.map(member => member.json()).join(",")}}"
  }
}

fn Member.json(self) -> Text { "{json.quote(@name)}:{@value.json()}" }
