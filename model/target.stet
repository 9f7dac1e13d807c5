// What a validator can do, and whether it can take a constraint.

import ./constraint { Constraint, Place }
import ./rule { Rule }

pub type Feature =
  | types       // type, with one name
  | type_lists  // type, with several
  | enums
  | ranges  // minimum and maximum
  | exclusive_ranges
  | multiples
  | lengths  // minLength and maxLength
  | patterns
  | formats
  | items
  | tuples  // prefixItems
  | item_counts
  | unique_items
  | properties
  | required
  | additional_properties
  | pattern_properties
  | property_names
  | property_counts
  | alternatives            // anyOf
  | exclusive_alternatives  // oneOf
  | negation
  | conditionals
  | references       // $ref
  | recursion        // a $ref that leads back to itself
  | conjunctions     // allOf, and keywords beside a $ref
  | boolean_schemas  // true and false, as schemas
  | titles           // title and description, at the root

pub data Target {
  features: List<Feature>,

  // The most values that a range may be turned into an enum of.
  max_listed: Size = 32,

  // How many levels of a recursive definition to inline, where it can't be referred to.
  max_unrolling: Size = 3,

  // Roughly how many constraints all the substitutes together may have. Inlining definitions
  // can double a schema at every level, so past this it's loosened instead.
  max_growth: Size = 100_000,

  // How many constraints deep a definition may be inlined. A chain of definitions can add up to
  // a far deeper schema than any that could be read, and so fill the stack.
  max_nesting: Size = 1000,
}

// Returns a target that has every feature but these.
pub fn Target.without(lacking: [Feature]) -> Target {
  claim every feature: Feature { result.features.has(feature) == not lacking.has(feature) }

  Target { features: Feature.all.filter(feature => not lacking.has(feature)) }
}

// Returns a feature that the constraint's own keyword needs and the target lacks, if there is one.
// shape.stet covers the features that don't belong to one keyword.
pub fn missing_for(target: Target, constraint: Constraint) -> Feature? {
  match constraint {
    :rule(:types(types)) if types.size > 1 =>
      missing(target, :types) else missing(target, :type_lists)
    :rule(rule) => missing(target, feature_of(rule))
    :text(:pattern(_)) => missing(target, :patterns)
    :text(:format(_)) => missing(target, :formats)
    :inside(place, _) => missing_at(target, place)
    :all_of(_) => none
    :any_of(parts) => if parts.is_empty() { none } else { missing(target, :alternatives) }
    :one_of(_) => missing(target, :exclusive_alternatives)
    :negation(_) => missing(target, :negation)
    :conditional(_, _, _) => missing(target, :conditionals)
    :reference(_) => missing(target, :references)
  }
}

// A keyword for "the rest" also needs the one that lists what comes before the rest.
pub fn missing_at(target: Target, place: Place) -> Feature? {
  match place {
    :item(_) => missing(target, :tuples)
    :items_from(0) => missing(target, :items)
    :items_from(_) => missing(target, :items) else missing(target, :tuples)
    :property(_) => missing(target, :properties)
    :matching(_) => missing(target, :pattern_properties)
    :other_properties(names, patterns) => {
      for_names = if names.is_empty() { none } else { missing(target, :properties) }
      for_patterns = if patterns.is_empty() { none } else { missing(target, :pattern_properties) }
      missing(target, :additional_properties) else for_names else for_patterns
    }
    :names => missing(target, :property_names)
  }
}

fn missing(target: Target, feature: Feature) -> Feature? {
  if target.features.has(feature) { none } else { feature }
}

pub fn feature_of(rule: Rule) -> Feature {
  match rule {
    :types(_) => :types
    :values(_) => :enums
    :bound(bound) => if bound.is_exclusive { :exclusive_ranges } else { :ranges }
    :multiple_of(_) | :multiple_of_all(_, _) => :multiples
    :at_least(measure, _) | :at_most(measure, _) => match measure {
      :characters => :lengths
      :items => :item_counts
      :properties => :property_counts
    }
    :unique_items => :unique_items
    :required(_) => :required
  }
}

// The target has every keyword in the constraint, and each reference is to one of the first
// `reference_limit` definitions.
pub spec fn is_supported(target: Target, reference_limit: Int, constraint: Constraint) -> Bool {
  if missing_for(target, constraint) is not none { return false }

  match constraint {
    :rule(_) | :text(_) => true
    :inside(_, inner) | :negation(inner) => is_supported(target, reference_limit, inner)
    :all_of(parts) | :any_of(parts) | :one_of(parts) => every part in parts {
      is_supported(target, reference_limit, part)
    }
    :conditional(test, yes, no) => is_supported(target, reference_limit, test)
      and is_supported(target, reference_limit, yes)
      and is_supported(target, reference_limit, no)
    :reference(index) => index < reference_limit
  }
}

// What may refer to fewer definitions may refer to more.
pub proof fn higher_limit_is_supported(
  target: Target,
  low: Int,
  high: Int,
  constraint: Constraint,
) {
  claim if is_supported(target, low, constraint) and low <= high {
    is_supported(target, high, constraint)
  }

  match constraint {
    :rule(_) | :text(_) | :reference(_) => {}
    :inside(_, inner) | :negation(inner) => higher_limit_is_supported(target, low, high, inner)
    :all_of(parts) | :any_of(parts) | :one_of(parts) => if parts.first_where(
      part => not is_supported(target, high, part)
    ) is some(part) {
      higher_limit_is_supported(target, low, high, part)
    }
    :conditional(test, yes, no) => {
      higher_limit_is_supported(target, low, high, test)
      higher_limit_is_supported(target, low, high, yes)
      higher_limit_is_supported(target, low, high, no)
    }
  }
}

pub fn supports(target: Target, reference_limit: Size, constraint: Constraint) -> Bool {
  claim result == is_supported(target, reference_limit, constraint)

  if missing_for(target, constraint) is not none { return false }

  match constraint {
    :rule(_) | :text(_) => true
    :inside(_, inner) | :negation(inner) => supports(target, reference_limit, inner)
    :all_of(parts) | :any_of(parts) | :one_of(parts) =>
      parts.all(part => supports(target, reference_limit, part))
    :conditional(test, yes, no) => supports(target, reference_limit, test)
      and supports(target, reference_limit, yes)
      and supports(target, reference_limit, no)
    :reference(index) => index < reference_limit
  }
}
