// A schema as it will be written: which keywords there are, and which object each one is in.

import ../model/constraint { TextCheck }
import ../model/rule { Measure, Rule, Side }

pub type Layout = boolean(Bool) | object(Object)

pub type Object { pub readonly groups: List<Group> }

// Keywords that are read together, as `if` is with `then`, and so have to share an object. One
// whose list is empty, or whose schema is none, isn't written.
pub type Group =
  | rule(Rule)
  | required(List<Text>)
  | text(TextCheck)
  | items(List<Layout>, Layout?)       // prefixItems and items
  | properties(Named, Named, Layout?)  // properties, patternProperties and additionalProperties
  | property_names(Layout)
  | all_of(List<Layout>)
  | any_of(List<Layout>)
  | one_of(List<Layout>)
  | negation(Layout)
  | conditional(Layout, Layout?, Layout?)
  | reference(Size)

// A schema for each of several names or patterns.
pub data Named { names: List<Text>, schemas: List<Layout> } where names.size == schemas.size

// A whole schema. A definition that isn't written is none.
pub data Outline { root: Layout, definitions: List<Layout?> }

// Puts as many groups as it can in one object, and the others in its `allOf`.
pub fn Object.new(take groups: List<Group>) -> Object {
  is_crowded = groups.size > 1
  var shared = List<Group>(), families = Set<Text>(), apart = List<Layout>()
  for group in take groups {
    family = group.family()

    // Validators of older drafts ignore whatever stands beside a `$ref`.
    if families.has(family) or family == "allOf" or (group is :reference(_) and is_crowded) {
      apart.push(:object(Object { groups: [group] }))
    } else {
      families.add(family)
      shared.push(group)
    }
  }

  if not apart.is_empty() { shared.push(:all_of(apart)) }
  Object { groups: shared }
}

// Two groups of one family would clash in an object, or change each other's meaning. A family is
// named after its main keyword.
pub fn Group.family(self) -> Str {
  match self {
    :rule(:types(_)) => "type"
    :rule(:values(_)) => "enum"
    :rule(:bound(bound)) => bound_name(bound.side, bound.is_exclusive)
    :rule(:multiple_of(_)) => "multipleOf"
    :rule(:at_least(measure, _)) => size_name(:lower, measure)
    :rule(:at_most(measure, _)) => size_name(:upper, measure)
    :rule(:unique_items) => "uniqueItems"
    :rule(:required(_)) | :required(_) => "required"
    :text(:pattern(_)) => "pattern"
    :text(:format(_)) => "format"
    :items(_, _) => "items"
    :properties(_, _, _) => "properties"
    :property_names(_) => "propertyNames"
    :all_of(_) => "allOf"
    :any_of(_) => "anyOf"
    :one_of(_) => "oneOf"
    :negation(_) => "not"
    :conditional(_, _, _) => "if"
    :reference(_) => "$ref"
  }
}

table bound_name(side: Side, is_exclusive: Bool) -> Str {
  :lower | false => "minimum"
  :lower | true  => "exclusiveMinimum"
  :upper | false => "maximum"
  :upper | true  => "exclusiveMaximum"
}

table size_name(side: Side, measure: Measure) -> Str {
  :lower | :characters => "minLength"
  :upper | :characters => "maxLength"
  :lower | :items      => "minItems"
  :upper | :items      => "maxItems"
  :lower | :properties => "minProperties"
  :upper | :properties => "maxProperties"
}
