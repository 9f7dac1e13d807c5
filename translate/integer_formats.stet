// By the time that a schema is fitted, model/format_ranges.stet has put each integer format's range
// beside it. The format then checks strings and the range checks numbers, so either may be idle. If
// the target lacks the idle one, it's dropped here, and not left over:
// - A format is idle if no string can get to it.
// - A range is idle if a `type` on the other side of a `$ref` lets no number through. That isn't
//   seen when the range is added, since no `$ref` is followed then.

part of fit

// Drops each unsupported integer format that has no strings to check, and whose range is beside it.
// If the range is left over, it has notes of its own, and having `formats` wouldn't help.
fn Fitter.without_idle_formats(self, take parts: List<Constraint>) -> List<Constraint> {
  claim @is_same(:all_of(result), :all_of(old parts))

  if @has(:formats) or not parts.any(is_integer_format) { return parts }

  is_format = parts.map(is_integer_format)
  @without_implied(parts, is_format)
}

// A format's range is lost if the target lacks a part of it. `in_definition` marks the definitions
// that apply such a range to the value itself.
pub data LostRanges { may_be_idle: Bool, in_definition: List<Bool> }

fn LostRanges.of(document: Document, target: Target) -> LostRanges {
  // It takes both a format and a reference for a range to be idle.
  bodies = document.definitions
  may_be_idle =
    not bodies.is_empty() and (has_integer_format(document.root) or bodies.any(has_integer_format))

  var in_definition = List<Bool>()
  for body in bodies {
    in_definition.push(may_be_idle and has_lost_range(target, in_definition, body))
  }

  LostRanges { may_be_idle, in_definition }
}

// allow(may-not-terminate): it walks a tree.
fn has_integer_format(whole: Constraint) -> Bool {
  is_integer_format(whole) or whole.parts().any(part => has_integer_format(part))
}

// allow(may-not-terminate): it walks a tree.
fn has_lost_range(target: Target, in_definition: [Bool], whole: Constraint) -> Bool {
  match whole {
    :rule(_) | :text(_) | :inside(_, _) => false
    :reference(index) => in_definition[index]
    :all_of(parts) if not lost_range(target, parts).is_empty() => true
    else => whole.parts().any(part => has_lost_range(target, in_definition, part))
  }
}

// Returns the parts that an integer format among them asks for, and that the target lacks.
fn lost_range(target: Target, parts: [Constraint]) -> List<Constraint> {
  claim every part in result {
    every context: Context, value: Value { value is :number(_) or holds(context, part, value) }
  }

  var lost = Set<Constraint>()
  for part in parts {
    :text(check) = part else continue
    for rule in number_rules(check) { lost.add(:rule(rule)) }
  }

  lost.keys().filter(rule => missing_for(target, rule) is not none and parts.has(rule))
}

fn Fitter.without_idle_ranges(
  self,
  take whole: Constraint,
  position: Position,
  edit budget: Budget,
) -> Constraint {
  claim @is_same(result, old whole)

  if not @lost_ranges.may_be_idle { return whole }

  @trimmed(whole, false, position, edit budget)
}

// They mean the same, except perhaps for numbers if it `has_no_numbers`.
spec fn Fitter.is_alike(self, one: Constraint, other: Constraint, has_no_numbers: Bool) -> Bool {
  every context: Context, value: Value {
    if extends(context, @reasoner.definitions) and not (has_no_numbers and value is :number(_)) {
      holds(context, one, value) == holds(context, other, value)
    }
  }
}

// A definition is inlined to lose its range, since numbers may get to it from elsewhere.
// allow(may-not-terminate): it walks a tree, and inlines no recursive definition.
fn Fitter.trimmed(
  self,
  whole: Constraint,
  has_no_numbers: Bool,
  outer: Position,
  edit budget: Budget,
) -> Constraint {
  claim @is_alike(result, whole, has_no_numbers)

  position = Position { ..outer, nesting: outer.nesting + 1 }
  match whole {
    :rule(_) | :text(_) => copy whole
    :inside(place, inner) => :inside(copy place, @trimmed(inner, false, position, edit budget))
    :all_of(parts) if has_no_numbers => {
      lost = lost_range(@target, parts).filter(rule => @spelled(rule) is none)
      :all_of(@each_trimmed(parts.filter(part => not lost.has(part)), true, position, edit budget))
    }
    :all_of(parts) => {
      if @has_idle_range(whole) and @rules_out_numbers(whole) {
        shorter = @trimmed(whole, true, outer, edit budget)
        if @rules_out_numbers(shorter) { return shorter }
      }

      :all_of(@each_trimmed(parts, false, position, edit budget))
    }
    :any_of(parts) => :any_of(@each_trimmed(parts, has_no_numbers, position, edit budget))
    :one_of(parts) => :one_of(@each_trimmed(parts, has_no_numbers, position, edit budget))
    :negation(inner) => :negation(@trimmed(inner, has_no_numbers, position, edit budget))
    :conditional(test, yes, no) => :conditional(
      @trimmed(test, has_no_numbers, position, edit budget),
      @trimmed(yes, has_no_numbers, position, edit budget),
      @trimmed(no, has_no_numbers, position, edit budget),
    )
    :reference(index) => {
      if not has_no_numbers or not @lost_ranges.in_definition[index] or @is_recursive[index] {
        return copy whole
      }

      body = @reasoner.definitions[index]
      if @pay_for_definition(index, body, position, edit budget) is not none { return copy whole }

      shorter = @trimmed(body, true, position, edit budget)
      if shorter == body { copy whole } else { shorter }
    }
  }
}

fn Fitter.each_trimmed(
  self,
  parts: [Constraint],
  has_no_numbers: Bool,
  position: Position,
  edit budget: Budget,
) -> List<Constraint> {
  claim result.size == parts.size
  claim every at in 0..parts.size { @is_alike(result[at], parts[at], has_no_numbers) }

  var trimmed = List<Constraint>()
  for part in parts {
    trimmed.push(@trimmed(part, has_no_numbers, position, edit budget))
  }

  trimmed
}

fn Fitter.has_idle_range(self, whole: Constraint) -> Bool {
  has_lost_range(@target, @lost_ranges.in_definition, whole)
    and not whole.direct_references().is_empty()
    and @has_type_without_numbers(whole)
    and not @reasoner.rules_out(whole, :string)
}

// It follows as many references as the reasoner does.
// allow(may-not-terminate): each call has a smaller constraint, or fewer hops left.
fn Fitter.has_type_without_numbers(self, whole: Constraint, hops: Int = max_hops) -> Bool {
  match whole {
    :rule(:types(types)) => not types.has(:integer) and not types.has(:number)
    :all_of(parts) => parts.any(part => @has_type_without_numbers(part, hops))
    :any_of(parts) | :one_of(parts) => parts.all(part => @has_type_without_numbers(part, hops))
    :reference(index) =>
      hops > 0 and @has_type_without_numbers(@reasoner.definitions[index], hops - 1)
    else => false
  }
}

fn Fitter.rules_out_numbers(self, whole: Constraint) -> Bool {
  @reasoner.rules_out(whole, :integer) and @reasoner.rules_out(whole, :fraction)
}
