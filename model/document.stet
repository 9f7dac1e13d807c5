// A whole schema: its root, and the definitions that references point to. It may have empty fields,
// which are properties that check nothing. Code that needs them gone takes Checks instead.

import graph

import ./constraint {
  Constraint, TextCheck, has_text_check, height, rank, refers_to, refers_within,
}
import ./heading { Heading }
import ./meaning { Context, Matcher, found_at, holds, is_ordered }
import ./shape { is_writable }
import ./target { Target, is_supported }
import ./value { Value, weight }

pub type Document {
  pub readonly root: Constraint,
  pub readonly definitions: List<Constraint>,
  pub readonly names: List<Text>,
} where names.size == definitions.size
  claim is_ordered(@definitions)
  claim is_complete(@root, @definitions)
  claim are_different(@names)

// A written `$ref` and a note both give a definition by its name.
pub spec fn are_different(names: [Text]) -> Bool {
  every later in 0..names.size {
    every earlier in 0..later { names[earlier] != names[later] }
  }
}

// No reference points past the last definition.
pub spec fn is_complete(root: Constraint, definitions: [Constraint]) -> Bool {
  defined = definitions.map(_ => true)
  refers_within(root, defined) and every body in definitions { refers_within(body, defined) }
}

// Whether a value passes, given some meaning for patterns and formats.
pub spec fn Document.passes(self, value: Value, matcher: Matcher) -> Bool {
  holds(Context { definitions: @definitions, matcher }, @root, value)
}

// The target has every keyword that the document uses, and can take them where they stand. If it
// lacks recursion, each definition refers only to earlier ones, so none can lead back to itself.
pub spec fn Document.suits(self, target: Target) -> Bool {
  count = @definitions.size
  is_supported(target, count, @root)
    and is_writable(target, @root)
    and every index, body in @definitions {
      is_supported(target, if target.features.has(:recursion) { count } else { index }, body)
        and is_writable(target, body)
    }
}

// The target can take this heading on the root. Over a lone reference, that takes an `allOf`.
pub spec fn Document.can_have(self, heading: Heading, target: Target) -> Bool {
  heading.is_empty()
    or (target.features.has(:titles)
      and (target.features.has(:conjunctions) or @root.lone_reference() is none))
}

// Whoever calls this has put the definitions in order, so a flaw here is a bug of ours.
pub fn Document.new(
  take root: Constraint,
  take definitions: List<Constraint>,
  take names: List<Text>,
) -> Document {
  require names.size == definitions.size
  proved require are_different(names)
  claim result.root == old root
    and result.definitions == old definitions
    and result.names == old names

  defined = definitions.map(_ => true)
  if not root.refers_only_to(defined) { panic("the root refers to a missing definition") }
  for index, body in definitions {
    if not body.refers_only_to(defined) { panic("a definition refers to a missing one") }
    if not body.is_ranked_within(index) { panic("the definitions are out of order") }
  }

  Document { root, definitions, names }
}

// A definition may be swapped for one that accepts the same.
pub proof fn equal_definitions_change_nothing(
  one: Context,
  other: Context,
  constraint: Constraint,
  value: Value,
) {
  require identical(one.matcher, other.matcher) and one.definitions.size == other.definitions.size
  require is_ordered(one.definitions) and is_ordered(other.definitions)
  require every index, body in one.definitions {
    every each: Value {
      holds(other, body, each) == holds(other, other.definitions[index], each)
    }
  }

  claim holds(one, constraint, value) == holds(other, constraint, value)
  decreases (weight(value), rank(constraint), height(constraint))

  match constraint {
    :rule(_) | :text(_) => {}
    :inside(place, inner) => {
      prove every child in found_at(one.matcher, place, value) {
        holds(one, inner, child) == holds(other, inner, child)
      } by {
        equal_definitions_change_nothing(one, other, inner, child)
      }
    }
    :all_of(parts) | :any_of(parts) | :one_of(parts) => {
      prove every part in parts { holds(one, part, value) == holds(other, part, value) } by {
        equal_definitions_change_nothing(one, other, part, value)
      }
    }
    :negation(inner) => equal_definitions_change_nothing(one, other, inner, value)
    :conditional(test, yes, no) => {
      equal_definitions_change_nothing(one, other, test, value)
      equal_definitions_change_nothing(one, other, yes, value)
      equal_definitions_change_nothing(one, other, no, value)
    }
    :reference(index) => if index < one.definitions.size {
      equal_definitions_change_nothing(one, other, one.definitions[index], value)
    }
  }
}

// Marks the definitions that the root leads to.
pub fn Document.used_definitions(self) -> List<Bool> {
  claim @is_enough(result)
  claim if result.has(true) {
    any index: Int { refers_to(@root, index) }
  }

  var is_used = List.filled(@definitions.size, false), waiting = @root.references()

  // allow(may-not-terminate): each definition adds to `waiting` at most once.
  while waiting.pop() is some(next) {
    invariant if is_used.has(true) or waiting.size > 0 {
      any index: Int { refers_to(@root, index) }
    }

    invariant every index in 0..is_used.size {
      if refers_to(@root, index) { is_used[index] or waiting.has(index) }
    }

    invariant every user in 0..is_used.size {
      every index in 0..is_used.size {
        if is_used[user] and refers_to(@definitions[user], index) {
          is_used[index] or waiting.has(index)
        }
      }
    }

    if is_used[next] { continue }
    is_used[next] = true
    waiting.append(@definitions[next].references())
  }

  is_used
}

// Neither the root nor a marked definition refers to one that isn't marked.
pub spec fn Document.is_enough(self, is_used: [Bool]) -> Bool {
  is_used.size == @definitions.size
    and avoids_unmarked(@root, is_used)
    and every index in 0..is_used.size {
      if is_used[index] { avoids_unmarked(@definitions[index], is_used) }
    }
}

pub spec fn avoids_unmarked(constraint: Constraint, is_used: [Bool]) -> Bool {
  every index in 0..is_used.size {
    if refers_to(constraint, index) { is_used[index] }
  }
}

// Returns the first pattern or format that the root leads to. A residual carries all of the
// original's definitions, whether or not it uses them.
pub fn Document.first_text_check(self) -> TextCheck? {
  claim if result is not none { @has_text_check() }
  claim if result is none {
    every value: Value, one: Matcher, other: Matcher {
      @passes(value, one) == @passes(value, other)
    }
  }

  if @root.first_text_check() is some(check) { return check }

  is_used = @used_definitions()
  for index, body in @definitions {
    if is_used[index] and body.first_text_check() is some(check) { return check }
  }

  prove every value: Value, one: Matcher, other: Matcher {
    @passes(value, one) == @passes(value, other)
  } by {
    matcher_is_unasked(
      Context { definitions: @definitions, matcher: one },
      Context { definitions: @definitions, matcher: other },
      is_used,
      @root,
      value,
    )
  }

  none
}

pub spec fn Document.has_text_check(self) -> Bool {
  has_text_check(@root) or any body in @definitions { has_text_check(body) }
}

// Where there's no pattern or format to judge, it doesn't matter what they mean.
proof fn matcher_is_unasked(
  one: Context,
  other: Context,
  is_used: [Bool],
  constraint: Constraint,
  value: Value,
) {
  require one.definitions == other.definitions and is_used.size == one.definitions.size
  require every index, body in one.definitions {
    if is_used[index] { avoids_unmarked(body, is_used) and not has_text_check(body) }
  }

  require avoids_unmarked(constraint, is_used) and not has_text_check(constraint)
  claim holds(one, constraint, value) == holds(other, constraint, value)
  decreases (weight(value), rank(constraint), height(constraint))

  match constraint {
    :rule(_) | :text(_) => {}
    :inside(place, inner) => {
      prove every child in found_at(one.matcher, place, value)
          + found_at(other.matcher, place, value) {
        holds(one, inner, child) == holds(other, inner, child)
      } by {
        matcher_is_unasked(one, other, is_used, inner, child)
      }
    }
    :all_of(parts) | :any_of(parts) | :one_of(parts) => {
      prove every part in parts { holds(one, part, value) == holds(other, part, value) } by {
        matcher_is_unasked(one, other, is_used, part, value)
      }
    }
    :negation(inner) => matcher_is_unasked(one, other, is_used, inner, value)
    :conditional(test, yes, no) => {
      matcher_is_unasked(one, other, is_used, test, value)
      matcher_is_unasked(one, other, is_used, yes, value)
      matcher_is_unasked(one, other, is_used, no, value)
    }
    :reference(index) => if index < is_used.size and rank(one.definitions[index]) <= index {
      matcher_is_unasked(one, other, is_used, one.definitions[index], value)
    }
  }
}

// Marks the definitions that lead back to themselves.
pub fn Document.recursive_definitions(self) -> List<Bool> {
  references = graph.Graph.of_lists(@definitions.map(body => body.references()))
  references.cycles().map(cycle => cycle is not none)
}

// Adds a number to each name that an earlier one already has.
pub fn unique_names(wanted: [Text]) -> List<Text> {
  claim result.size == wanted.size and are_different(result)

  var taken = Set<Text>(), repeats = 0
  for stem in wanted {
    var name = stem

    // allow(may-not-terminate): each name that's tried is new, and only so many are taken.
    while taken.has(name) {
      repeats += 1
      name = "{stem}_{repeats}"
    }

    taken.add(name)
  }

  taken.keys()
}
