// Combines several anyOfs, oneOfs, nots or ifs on one value, for a target that has no allOf. They
// go inside one another, since multiplying their branches out could bring two patterns together.

part of fit

const logic_slots: List<Slot> = [:conditional, :one_of, :negation]

fn Fitter.combined(self, take whole: Constraint, position: Position, edit budget: Budget) -> Split {
  if @has(:conjunctions) or not @has(:alternatives) { return Split.exact(whole) }

  var plain = List<Constraint>(), logic = List<Constraint>(), choices = List<Constraint>()
  for part in conjuncts(whole) {
    match part {
      :any_of(_) => choices.push(part)
      :one_of(_) | :negation(_) | :conditional(_, _, _) => logic.push(part)
      else => plain.push(part)
    }
  }

  if are_sharing(logic + choices) { return Split.exact(whole) }
  if @nested(logic + choices) is some(all) { return Split.exact(all_of(plain + [all])) }

  Split { kept, rest, losses } = @distributed(choices, position, edit budget)
  logic.extend(parts_of(kept))
  Split { kept: all_of(plain + [@nested(logic) else all_of(logic)]), rest, losses }
}

// Returns one object that asks for all of the parts, if there's a keyword that the target can use
// for that beside anyOf. Nothing is copied.
fn Fitter.nested(self, parts: List<Constraint>) -> Constraint? {
  if are_sharing(parts) { return all_of(parts) }

  for slot in [slot_of(parts[0])] + logic_slots {
    tree = paired(parts, slot)
    if @takes(tree) { return tree }
  }

  none
}

// Puts half of the parts in the slot and half in an anyOf, so that many don't make a deep schema.
// allow(may-not-terminate): each call has half of the parts.
fn paired(parts: [Constraint], slot: Slot) -> Constraint {
  if parts.size <= 1 { return all_of(copy parts) }

  half = parts.size / 2
  :all_of([
    enclosed(paired(parts[..half], slot), slot),
    enclosed(paired(parts[half..], slot), :any_of),
  ])
}

fn enclosed(take whole: Constraint, slot: Slot) -> Constraint {
  if slot_of(whole) == slot { return whole }

  match slot {
    :conditional => :conditional(anything(), whole, anything())
    :one_of => :one_of([whole])
    :negation => :negation(:negation(whole))
    else => :any_of([whole])
  }
}

// Puts the earlier choices in each branch of the next, for as long as the budget lasts.
fn Fitter.distributed(
  self,
  choices: [Constraint],
  position: Position,
  edit budget: Budget,
) -> Split {
  var split = Split.exact(choices.first() else anything()), size = split.kept.size()
  for choice in choices.last_items(max(choices.size - 1, 0)) {
    :any_of(branches) = choice else panic("it's given only anyOfs")
    if not budget.spend((branches.size - 1) * size, position) {
      split = Split.all([split, Split.left_over(choice, :too_large)])
      continue
    }

    substitute = any_of(branches.map(branch => all_of([split.kept, branch])))
    var next = @fit(substitute, position.deeper(), edit budget)
    if not next.is_exact() { next.rest = all_of([split.kept, choice]) }
    split = split.then(next)
    size = split.kept.size()
  }

  split
}
