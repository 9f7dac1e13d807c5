// A schema as it will be written: which keywords there are, and which object each one is in.

import ../model/constraint { Place, TextCheck }
import ../model/heading { Heading }
import ../model/meaning { Context, found_at, holds }
import ../model/rule { Measure, Rule, Side, satisfies }
import ../model/sharing { Slot, slot_of }
import ../model/target { Feature, Target, missing_for }
import ../model/value { Value }

pub type Layout = boolean(Bool) | object(Object)

pub type Object { pub readonly groups: List<Group> }
  // No keyword is written twice, or beside one from another group that would change its meaning.
  claim every later in 0..@groups.size {
    every earlier in 0..later { @groups[earlier].family() != @groups[later].family() }
  }

  // Validators of older drafts ignore whatever stands beside a `$ref`.
  claim @groups.size <= 1 or every group in @groups { group is not :reference(_) }

// Keywords that are read together, as `if` is with `then`, and so have to share an object. One
// whose list is empty, or whose schema is none, isn't written.
pub type Group =
  | rule(Rule)
  | required(List<Text>)
  | text(TextCheck)
  | items(List<Layout>, Layout?)  // prefixItems and items
  // properties, patternProperties and additionalProperties
  | properties(SchemasByName, SchemasByName, Layout?)
  | property_names(Layout)
  | all_of(List<Layout>)
  | any_of(List<Layout>)
  | one_of(List<Layout>)
  | negation(Layout)
  | conditional(Layout, Layout?, Layout?)
  | reference(Size)

// A schema for each of several names or patterns.
pub data SchemasByName { names: List<Text>, schemas: List<Layout> } where names.size == schemas.size

// A whole schema. A definition that isn't written is none.
pub data Outline { heading: Heading, root: Layout, definitions: List<Layout?> }

// The target has every keyword that's written, `$defs` too. If it lacks recursion, each definition
// refers only to earlier ones. A heading needs `titles`, and isn't beside a `$ref`.
pub spec fn Outline.suits(self, target: Target) -> Bool {
  if not @heading.is_empty() and (not target.features.has(:titles) or @root.is_reference()) {
    return false
  }

  count = @definitions.size
  uses_only(target, count, @root) and every index, written in @definitions {
    if written is some(body) {
      target.features.has(:references)
        and uses_only(target, if target.features.has(:recursion) { count } else { index }, body)
    }
  }
}

// The target has every keyword, and each `$ref` is to one of the first `limit` definitions. Any
// target can take `true`, since the writer spells that `{}` if it has to.
pub spec fn uses_only(target: Target, limit: Int, layout: Layout) -> Bool {
  match layout {
    :boolean(verdict) => verdict or target.features.has(:boolean_schemas)
    :object(written) => every group in written.groups { group_uses_only(target, limit, group) }
  }
}

pub spec fn group_uses_only(target: Target, limit: Int, group: Group) -> Bool {
  features = target.features
  match group {
    :rule(rule) => missing_for(target, :rule(rule)) is none
    :required(_) => features.has(:required)
    :text(:pattern(_)) => features.has(:patterns)
    :text(:format(_)) => features.has(:formats)
    :items(prefix, rest) => list_uses_only(target, limit, :tuples, prefix)
      and optional_uses_only(target, limit, :items, rest)
    :properties(by_name, by_pattern, rest) => list_uses_only(
      target, limit, :properties, by_name.schemas,
    )
      and list_uses_only(target, limit, :pattern_properties, by_pattern.schemas)
      and (optional_uses_only(target, limit, :additional_properties, rest)
        or (rest is some(:boolean(false)) and features.has(:additional_properties)))
    :property_names(inner) => features.has(:property_names) and uses_only(target, limit, inner)
    :all_of(parts) => list_uses_only(target, limit, :conjunctions, parts)
    :any_of(parts) => list_uses_only(target, limit, :alternatives, parts)
    :one_of(parts) => list_uses_only(target, limit, :exclusive_alternatives, parts)
    :negation(inner) => features.has(:negation) and uses_only(target, limit, inner)
    :conditional(test, yes, no) => features.has(:conditionals)
      and uses_only(target, limit, test)
      and optional_uses_only(target, limit, :conditionals, yes)
      and optional_uses_only(target, limit, :conditionals, no)
    :reference(index) => features.has(:references) and index < limit
  }
}

spec fn list_uses_only(target: Target, limit: Int, needed: Feature, parts: [Layout]) -> Bool {
  (parts.size == 0 or target.features.has(needed))
    and every part in parts { uses_only(target, limit, part) }
}

spec fn optional_uses_only(target: Target, limit: Int, needed: Feature, layout: Layout?) -> Bool {
  if layout is some(given) {
    target.features.has(needed) and uses_only(target, limit, given)
  } else {
    true
  }
}

pub spec fn all_use_only(target: Target, limit: Int, groups: [Group]) -> Bool {
  every group in groups { group_uses_only(target, limit, group) }
}

// What JSON Schema says that these keywords accept. The context gives each `$ref` its meaning.
pub spec fn accepts(context: Context, layout: Layout, value: Value) -> Bool {
  match layout {
    :boolean(verdict) => verdict
    :object(written) => every group in written.groups { group_accepts(context, group, value) }
  }
}

pub spec fn group_accepts(context: Context, group: Group, value: Value) -> Bool {
  match group {
    :rule(rule) => satisfies(value, rule)
    :required(names) => every name in names { satisfies(value, :required(name)) }
    :text(check) => holds(context, :text(check), value)
    :items(prefix, rest) => {
      if rest is some(part) and not accepts_at(context, :items_from(prefix.size), part, value) {
        return false
      }

      every at in 0..prefix.size { accepts_at(context, :item(at), prefix[at], value) }
    }
    :properties(by_name, by_pattern, rest) => {
      others: Place = :other_properties(by_name.names, by_pattern.names)
      if rest is some(part) and not accepts_at(context, others, part, value) { return false }

      named = every at, name in by_name.names {
        accepts_at(context, :property(name), by_name.schemas[at], value)
      }

      named and every at, pattern in by_pattern.names {
        accepts_at(context, :matching(pattern), by_pattern.schemas[at], value)
      }
    }
    :property_names(inner) => accepts_at(context, :names, inner, value)
    :all_of(parts) => every part in parts { accepts(context, part, value) }
    :any_of([]) | :one_of([]) => true  // These aren't written.
    :any_of(parts) => any part in parts { accepts(context, part, value) }
    :one_of(parts) => (any part in parts { accepts(context, part, value) })
      and every later in 0..parts.size {
        every earlier in 0..later {
          not (accepts(context, parts[earlier], value) and accepts(context, parts[later], value))
        }
      }
    :negation(inner) => not accepts(context, inner, value)
    :conditional(test, yes, no) => if accepts(context, test, value) {
      if yes is some(part) { accepts(context, part, value) } else { true }
    } else {
      if no is some(part) { accepts(context, part, value) } else { true }
    }
    :reference(index) => holds(context, :reference(index), value)
  }
}

pub spec fn accepts_at(context: Context, place: Place, layout: Layout, value: Value) -> Bool {
  every child in found_at(context.matcher, place, value) { accepts(context, layout, child) }
}

pub spec fn all_accept(context: Context, groups: [Group], value: Value) -> Bool {
  every group in groups { group_accepts(context, group, value) }
}

// Groups of one family are in one slot.
pub spec fn Group.slot(self) -> Slot {
  match self {
    :rule(:required(_)) | :required(_) => :required("")
    :rule(rule) => slot_of(:rule(rule))
    :text(check) => slot_of(:text(check))
    :items(_, _) => :rest(:array)
    :properties(_, _, _) => :rest(:object)
    :property_names(_) => :place(:names)
    :all_of(_) => :all_of
    :any_of(_) => :any_of
    :one_of(_) => :one_of
    :negation(_) => :negation
    :conditional(_, _, _) => :conditional
    :reference(_) => :reference
  }
}

pub spec fn are_in_different_slots(groups: [Group]) -> Bool {
  every later in 0..groups.size {
    every earlier in 0..later { groups[earlier].slot() != groups[later].slot() }
  }
}

pub spec fn need_no_all_of(groups: [Group]) -> Bool {
  are_in_different_slots(groups) and every group in groups {
    group is not :all_of(_) and (group is not :reference(_) or groups.size == 1)
  }
}

// Puts as many groups as it can in one object, and the others in its `allOf`.
pub fn Object.new(take groups: List<Group>) -> Object {
  claim every context: Context, value: Value {
    all_accept(context, result.groups, value) == all_accept(context, old groups, value)
  }

  claim every target: Target, limit: Size {
    if all_use_only(target, limit, old groups)
        and (target.features.has(:conjunctions) or need_no_all_of(old groups)) {
      all_use_only(target, limit, result.groups)
    }
  }

  claim if result.groups is [:reference(_)] { (old groups) is [:reference(_)] }

  is_crowded = groups.size > 1
  var shared = List<Group>(), families = Set<Text>(), apart = List<Layout>()
  for at, group in take groups {
    invariant every context: Context, value: Value {
      all_accept(context, (old groups)[..at], value)
        == (all_accept(context, shared, value)
          and every part in apart { accepts(context, part, value) })
    }

    invariant every each in shared { families.has(each.family()) and each.family() != "allOf" }

    invariant shared.size + apart.size == at
    invariant if is_crowded {
      every each in shared { each is not :reference(_) }
    }

    invariant every name in families {
      any done in 0..at { (old groups)[done].family() == name }
    }

    invariant if need_no_all_of(old groups) { apart.size == 0 }

    family = group.family()

    if families.has(family) or family == "allOf" or (group is :reference(_) and is_crowded) {
      apart.push(:object(Object { groups: [group] }))
    } else {
      families.add(family)
      shared.push(group)
    }
  }

  if not apart.is_empty() { shared.push(:all_of(apart)) }
  Object { groups: shared }
}

// Says whether it's an object with a `$ref`, which nothing may stand beside.
pub fn Layout.is_reference(self) -> Bool {
  self is :object(written) and written.groups is [:reference(_)]
}

// Returns a layout that accepts the same and can have a heading, if there is one.
pub fn Layout.with_room_for_heading(self) -> Layout? {
  claim (result is none) == (self is :boolean(false))
  claim if result is some(roomy) {
    roomy is :object(_)
      and not roomy.is_reference()
      and (every context: Context, value: Value {
        accepts(context, roomy, value) == accepts(context, self, value)
      })
      and every target: Target, limit: Size {
        if uses_only(target, limit, self)
            and (target.features.has(:conjunctions) or not @is_reference()) {
          uses_only(target, limit, roomy)
        }
      }
  }

  match self {
    :boolean(false) => none
    :boolean(true) => :object(Object { groups: [] })
    :object(_) if @is_reference() => :object(Object { groups: [:all_of([self])] })
    :object(_) => self
  }
}

// Two groups of one family would clash in an object, or change each other's meaning. A family is
// named after its main keyword.
pub fn Group.family(self) -> Str {
  match self {
    :rule(:types(_)) => "type"
    :rule(:values(_)) => "enum"
    :rule(:bound(bound)) => bound_name(bound.side, bound.is_exclusive)
    :rule(:multiple_of(_) | :multiple_of_all(_, _)) => "multipleOf"
    :rule(:at_least(measure, _)) => size_name(:lower, measure)
    :rule(:at_most(measure, _)) => size_name(:upper, measure)
    :rule(:unique_items) => "uniqueItems"
    :rule(:required(_)) | :required(_) => "required"
    :text(:pattern(_)) => "pattern"
    :text(:format(_)) => "format"
    :items(_, _) => "items"
    :properties(_, _, _) => "properties"
    :property_names(_) => "propertyNames"
    :all_of(_) => "allOf"
    :any_of(_) => "anyOf"
    :one_of(_) => "oneOf"
    :negation(_) => "not"
    :conditional(_, _, _) => "if"
    :reference(_) => "$ref"
  }
}

table bound_name(side: Side, is_exclusive: Bool) -> Str {
  :lower | false => "minimum"
  :lower | true  => "exclusiveMinimum"
  :upper | false => "maximum"
  :upper | true  => "exclusiveMaximum"
}

table size_name(side: Side, measure: Measure) -> Str {
  :lower | :characters => "minLength"
  :upper | :characters => "maxLength"
  :lower | :items      => "minItems"
  :upper | :items      => "maxItems"
  :lower | :properties => "minProperties"
  :upper | :properties => "maxProperties"
}
