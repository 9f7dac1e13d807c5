// A schema, as a tree of constraints.

import ./rule { Rule }
import ./value { Kind }

pub type Constraint =
  | rule(Rule)
  | text(TextCheck)
  | inside(Place, Constraint)  // Whatever the value has at that place must pass.
  | all_of(List<Constraint>)
  | any_of(List<Constraint>)
  | one_of(List<Constraint>)
  | negation(Constraint)
  | conditional(Constraint, Constraint, Constraint)  // These are its if, then and else.
  | reference(Size)                                  // This is the position of a definition.

// A check on a string. Validators differ on what these mean, so the caller decides. The formats in
// format.stet apply to numbers too.
pub type TextCheck = pattern(Text) | format(Text)

pub type Place =
  | item(Size)
  | items_from(Size)
  | property(Text)
  | matching(Text)                            // The properties whose names match this pattern.
  | other_properties(List<Text>, List<Text>)  // Those that have none of these names and patterns.
  | names                                     // The names of the properties, as strings.

// The kind of value that can have something at this place.
pub fn Place.kind(self) -> Kind {
  match self {
    :item(_) | :items_from(_) => :array
    :property(_) | :matching(_) | :other_properties(_, _) | :names => :object
  }
}

pub fn anything() -> Constraint { :all_of([]) }

pub fn nothing() -> Constraint { :any_of([]) }

pub fn Constraint.is_anything(self) -> Bool { self is :all_of(parts) and parts.is_empty() }

pub fn Constraint.is_nothing(self) -> Bool { self is :any_of(parts) and parts.is_empty() }

// Returns the definition that this refers to, if it's nothing but that reference.
pub fn Constraint.lone_reference(self) -> Size? {
  if self is :reference(index) | :all_of([:reference(index)]) { index } else { none }
}

// Returns the constraints that this one is made of.
pub fn Constraint.parts(self) -> List<read Constraint> {
  var parts = List<read Constraint>()
  match self {
    :rule(_) | :text(_) | :reference(_) => {}
    :inside(_, inner) | :negation(inner) => parts.push(inner)
    :all_of(listed) | :any_of(listed) | :one_of(listed) => for part in listed { parts.push(part) }
    :conditional(test, yes, no) => {
      parts.push(test)
      parts.push(yes)
      parts.push(no)
    }
  }

  parts
}

// Counts the constraints in this one, and the values that they list.
// allow(may-not-terminate): it walks a tree.
pub fn Constraint.size(self) -> Int {
  if self is :rule(:values(values)) {
    1 + values.size
  } else {
    1 + @parts().sum(part => part.size())
  }
}

// Returns the first pattern or format in this constraint. References aren't followed.
// allow(may-not-terminate): it walks a tree.
pub fn Constraint.first_text_check(self) -> TextCheck? {
  claim (result is not none) == has_text_check(self)

  match self {
    :rule(_) | :reference(_) => none
    :text(check) => check
    :inside(:matching(pattern) | :other_properties(_, [pattern, ..]), _) => :pattern(pattern)
    :inside(_, inner) | :negation(inner) => inner.first_text_check()
    :all_of(parts) | :any_of(parts) | :one_of(parts) => {
      for part in parts {
        if part.first_text_check() is some(check) { return check }
      }

      none
    }
    :conditional(test, yes, no) =>
      test.first_text_check() else yes.first_text_check() else no.first_text_check()
  }
}

pub spec fn has_text_check(constraint: Constraint) -> Bool {
  match constraint {
    :rule(_) | :reference(_) => false
    :text(_) | :inside(:matching(_), _) => true
    :inside(:other_properties(_, patterns), inner) => patterns.size > 0 or has_text_check(inner)
    :inside(_, inner) | :negation(inner) => has_text_check(inner)
    :all_of(parts) | :any_of(parts) | :one_of(parts) => any part in parts { has_text_check(part) }
    :conditional(test, yes, no) => has_text_check(test) or has_text_check(yes) or has_text_check(no)
  }
}

// Returns the definitions that this refers to, at any depth.
// allow(may-not-terminate): it walks a tree.
pub fn Constraint.references(self) -> List<Int> {
  claim every index: Int { result.has(index) == refers_to(self, index) }

  match self {
    :rule(_) | :text(_) => []
    :inside(_, inner) | :negation(inner) => inner.references()
    :all_of(parts) | :any_of(parts) | :one_of(parts) => {
      var found = List<Int>()
      for part in parts { found.append(part.references()) }
      found
    }
    :conditional(test, yes, no) => test.references() + yes.references() + no.references()
    :reference(index) => [index]
  }
}

pub spec fn refers_to(constraint: Constraint, definition: Int) -> Bool {
  match constraint {
    :rule(_) | :text(_) => false
    :inside(_, inner) | :negation(inner) => refers_to(inner, definition)
    :all_of(parts) | :any_of(parts) | :one_of(parts) => any part in parts {
      refers_to(part, definition)
    }
    :conditional(test, yes, no) =>
      refers_to(test, definition) or refers_to(yes, definition) or refers_to(no, definition)
    :reference(index) => index == definition
  }
}

// Returns the definitions that this applies to the value itself, and not to something inside it.
// allow(may-not-terminate): it walks a tree.
pub fn Constraint.direct_references(self) -> List<Int> {
  match self {
    :reference(index) => [index]
    :inside(_, _) => []
    else => @parts().flat_map(part => part.direct_references())
  }
}

// Says whether all of its direct references are to definitions before `limit`.
pub fn Constraint.is_ranked_within(self, limit: Size) -> Bool {
  claim result == (rank(self) <= limit)

  match self {
    :rule(_) | :text(_) | :inside(_, _) => true
    :all_of(parts) | :any_of(parts) | :one_of(parts) =>
      parts.all(part => part.is_ranked_within(limit))
    :negation(inner) => inner.is_ranked_within(limit)
    :conditional(test, yes, no) =>
      test.is_ranked_within(limit) and yes.is_ranked_within(limit) and no.is_ranked_within(limit)
    :reference(index) => index < limit
  }
}

// Says whether every reference, at any depth, is to a definition that `allowed` marks.
pub fn Constraint.refers_only_to(self, allowed: [Bool]) -> Bool {
  claim result == refers_within(self, allowed)

  match self {
    :rule(_) | :text(_) => true
    :inside(_, inner) | :negation(inner) => inner.refers_only_to(allowed)
    :all_of(parts) | :any_of(parts) | :one_of(parts) =>
      parts.all(part => part.refers_only_to(allowed))
    :conditional(test, yes, no) =>
      test.refers_only_to(allowed) and yes.refers_only_to(allowed) and no.refers_only_to(allowed)
    :reference(index) => index < allowed.size and allowed[index]
  }
}

pub spec fn refers_within(constraint: Constraint, allowed: [Bool]) -> Bool {
  match constraint {
    :rule(_) | :text(_) => true
    :inside(_, inner) | :negation(inner) => refers_within(inner, allowed)
    :all_of(parts) | :any_of(parts) | :one_of(parts) => every part in parts {
      refers_within(part, allowed)
    }
    :conditional(test, yes, no) =>
      refers_within(test, allowed) and refers_within(yes, allowed) and refers_within(no, allowed)
    :reference(index) => index < allowed.size and allowed[index]
  }
}

// Says whether loosening the definitions that `exact` doesn't mark could only make this accept
// more. That's so if none is inside a `not`, a `oneOf` or an `if`, and no reference is to a missing
// one.
pub fn Constraint.negates_only(self, exact: [Bool]) -> Bool {
  claim result == is_monotone(self, exact)

  match self {
    :rule(_) | :text(_) => true
    :inside(_, inner) => inner.negates_only(exact)
    :all_of(parts) | :any_of(parts) => parts.all(part => part.negates_only(exact))
    :one_of(_) | :negation(_) => @refers_only_to(exact)
    :conditional(test, yes, no) =>
      test.refers_only_to(exact) and yes.negates_only(exact) and no.negates_only(exact)
    :reference(index) => index < exact.size
  }
}

pub spec fn is_monotone(constraint: Constraint, exact: [Bool]) -> Bool {
  match constraint {
    :rule(_) | :text(_) => true
    :inside(_, inner) => is_monotone(inner, exact)
    :all_of(parts) | :any_of(parts) => every part in parts { is_monotone(part, exact) }
    :one_of(_) | :negation(_) => refers_within(constraint, exact)
    :conditional(test, yes, no) =>
      refers_within(test, exact) and is_monotone(yes, exact) and is_monotone(no, exact)
    :reference(index) => index < exact.size
  }
}

// One more than the last definition that's applied to the value itself, or 0 if there's none.
pub spec fn rank(constraint: Constraint) -> Int {
  claim result >= 0
  claim every part in listed_parts(constraint) { rank(part) <= result }

  match constraint {
    :rule(_) | :text(_) | :inside(_, _) => 0
    :all_of(parts) | :any_of(parts) | :one_of(parts) => largest(parts.map(part => rank(part)))
    :negation(inner) => rank(inner)
    :conditional(test, yes, no) => max(rank(test), max(rank(yes), rank(no)))
    :reference(index) => index + 1
  }
}

pub spec fn height(constraint: Constraint) -> Int {
  claim result >= 0
  claim every part in listed_parts(constraint) { height(part) < result }

  match constraint {
    :rule(_) | :text(_) | :reference(_) => 0
    :inside(_, inner) | :negation(inner) => 1 + height(inner)
    :all_of(parts) | :any_of(parts) | :one_of(parts) => 1 + largest(parts.map(part => height(part)))
    :conditional(test, yes, no) => 1 + max(height(test), max(height(yes), height(no)))
  }
}

spec fn listed_parts(constraint: Constraint) -> [Constraint] {
  match constraint {
    :all_of(parts) | :any_of(parts) | :one_of(parts) => parts
    else => []
  }
}

spec fn largest(numbers: [Int]) -> Int {
  claim result >= 0 and every number in numbers { number <= result }
  claim result == 0 or numbers.has(result)

  last = numbers.last() else return 0
  max(largest(numbers[..numbers.size - 1]), last)
}
