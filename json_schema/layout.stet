// A schema as it will be written: which keywords there are, and which object each one is in.

import ../model/constraint { TextCheck }
import ../model/rule { Measure, Rule, Side }
import ../model/target { Target, missing_for }

pub type Layout = boolean(Bool) | object(Object)

pub type Object { pub readonly groups: List<Group> }
  // No keyword is written twice, or beside one from another group that would change its meaning.
  claim every later in 0..@groups.size {
    every earlier in 0..later { @groups[earlier].family() != @groups[later].family() }
  }

// Keywords that are read together, as `if` is with `then`, and so have to share an object. One
// whose list is empty, or whose schema is none, isn't written.
pub type Group =
  | rule(Rule)
  | required(List<Text>)
  | text(TextCheck)
  | items(List<Layout>, Layout?)       // prefixItems and items
  | properties(Named, Named, Layout?)  // properties, patternProperties and additionalProperties
  | property_names(Layout)
  | all_of(List<Layout>)
  | any_of(List<Layout>)
  | one_of(List<Layout>)
  | negation(Layout)
  | conditional(Layout, Layout?, Layout?)
  | reference(Size)

// A schema for each of several names or patterns.
pub data Named { names: List<Text>, schemas: List<Layout> } where names.size == schemas.size

// A whole schema. A definition that isn't written is none.
pub data Outline { root: Layout, definitions: List<Layout?> }

// The target has every keyword that's written, `$defs` too. If it lacks recursion, each definition
// refers only to earlier ones.
pub spec fn Outline.suits(self, target: Target) -> Bool {
  count = @definitions.size
  uses_only(target, count, @root) and every index, written in @definitions {
    if written is some(body) {
      target.features.has(:references)
        and uses_only(target, if target.features.has(:recursion) { count } else { index }, body)
    }
  }
}

// The target has every keyword, and each `$ref` is to one of the first `limit` definitions.
pub spec fn uses_only(target: Target, limit: Int, layout: Layout) -> Bool {
  match layout {
    :boolean(_) => true
    :object(written) => every group in written.groups { group_uses_only(target, limit, group) }
  }
}

pub spec fn group_uses_only(target: Target, limit: Int, group: Group) -> Bool {
  features = target.features
  match group {
    :rule(rule) => missing_for(target, :rule(rule)) is none
    :required(_) => features.has(:required)
    :text(:pattern(_)) => features.has(:patterns)
    :text(:format(_)) => features.has(:formats)
    :items(prefix, rest) => (prefix.size == 0 or features.has(:tuples))
      and (every part in prefix { uses_only(target, limit, part) })
      and (if rest is some(part) {
        features.has(:items) and uses_only(target, limit, part)
      } else {
        true
      })
    :properties(by_name, by_pattern, rest) => (by_name.names.size == 0 or features.has(:properties))
      and (by_pattern.names.size == 0 or features.has(:pattern_properties))
      and (every part in by_name.schemas { uses_only(target, limit, part) })
      and (every part in by_pattern.schemas { uses_only(target, limit, part) })
      and (if rest is some(part) {
        features.has(:additional_properties) and uses_only(target, limit, part)
      } else {
        true
      })
    :property_names(inner) => features.has(:property_names) and uses_only(target, limit, inner)
    :all_of(parts) => every part in parts { uses_only(target, limit, part) }
    :any_of(parts) => features.has(:alternatives)
      and every part in parts { uses_only(target, limit, part) }
    :one_of(parts) => features.has(:exclusive_alternatives)
      and every part in parts { uses_only(target, limit, part) }
    :negation(inner) => features.has(:negation) and uses_only(target, limit, inner)
    :conditional(test, yes, no) => features.has(:conditionals)
      and uses_only(target, limit, test)
      and (if yes is some(part) { uses_only(target, limit, part) } else { true })
      and (if no is some(part) { uses_only(target, limit, part) } else { true })
    :reference(index) => features.has(:references) and index < limit
  }
}

pub spec fn all_use_only(target: Target, limit: Int, groups: [Group]) -> Bool {
  every group in groups { group_uses_only(target, limit, group) }
}

// Puts as many groups as it can in one object, and the others in its `allOf`.
pub fn Object.new(take groups: List<Group>) -> Object {
  claim every target: Target, limit: Size {
    if all_use_only(target, limit, old groups) { all_use_only(target, limit, result.groups) }
  }

  is_crowded = groups.size > 1
  var shared = List<Group>(), families = Set<Text>(), apart = List<Layout>()
  for group in take groups {
    invariant every each in shared { families.has(each.family()) and each.family() != "allOf" }
    invariant every later in 0..shared.size {
      every earlier in 0..later { shared[earlier].family() != shared[later].family() }
    }

    invariant every target: Target, limit: Size {
      if all_use_only(target, limit, old groups) {
        all_use_only(target, limit, shared)
          and every part in apart { uses_only(target, limit, part) }
      }
    }

    family = group.family()

    // Validators of older drafts ignore whatever stands beside a `$ref`.
    if families.has(family) or family == "allOf" or (group is :reference(_) and is_crowded) {
      apart.push(:object(Object { groups: [group] }))
    } else {
      families.add(family)
      shared.push(group)
    }
  }

  if not apart.is_empty() { shared.push(:all_of(apart)) }
  Object { groups: shared }
}

// Two groups of one family would clash in an object, or change each other's meaning. A family is
// named after its main keyword.
pub fn Group.family(self) -> Str {
  match self {
    :rule(:types(_)) => "type"
    :rule(:values(_)) => "enum"
    :rule(:bound(bound)) => bound_name(bound.side, bound.is_exclusive)
    :rule(:multiple_of(_)) => "multipleOf"
    :rule(:at_least(measure, _)) => size_name(:lower, measure)
    :rule(:at_most(measure, _)) => size_name(:upper, measure)
    :rule(:unique_items) => "uniqueItems"
    :rule(:required(_)) | :required(_) => "required"
    :text(:pattern(_)) => "pattern"
    :text(:format(_)) => "format"
    :items(_, _) => "items"
    :properties(_, _, _) => "properties"
    :property_names(_) => "propertyNames"
    :all_of(_) => "allOf"
    :any_of(_) => "anyOf"
    :one_of(_) => "oneOf"
    :negation(_) => "not"
    :conditional(_, _, _) => "if"
    :reference(_) => "$ref"
  }
}

table bound_name(side: Side, is_exclusive: Bool) -> Str {
  :lower | false => "minimum"
  :lower | true  => "exclusiveMinimum"
  :upper | false => "maximum"
  :upper | true  => "exclusiveMaximum"
}

table size_name(side: Side, measure: Measure) -> Str {
  :lower | :characters => "minLength"
  :upper | :characters => "maxLength"
  :lower | :items      => "minItems"
  :upper | :items      => "maxItems"
  :lower | :properties => "minProperties"
  :upper | :properties => "maxProperties"
}
