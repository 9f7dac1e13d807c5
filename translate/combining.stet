// Combines several anyOfs, oneOfs, nots or ifs on one value, for a target that has no allOf. They
// go inside one another, since multiplying their branches out could bring two patterns together.

part of fit

const logic_slots: List<Slot> = [:conditional, :one_of, :negation]

fn Fitter.combined(self, take whole: Constraint, position: Position, edit budget: Budget) -> Split {
  claim @is_split_of(result, old whole)

  if @has(:conjunctions) or not @has(:alternatives) { return Split.exact(whole) }

  var plain = List<Constraint>(), logic = List<Constraint>(), choices = List<Constraint>()
  parts = conjuncts(whole)
  for at, part in parts {
    invariant every context: Context, value: Value {
      (every each in plain + logic + choices { holds(context, each, value) })
        == every done in parts[..at] { holds(context, done, value) }
    }

    match part {
      :any_of(_) => choices.push(part)
      :one_of(_) | :negation(_) | :conditional(_, _, _) => logic.push(part)
      else => plain.push(part)
    }
  }

  if are_sharing(logic + choices) { return Split.exact(whole) }
  if @nested(logic + choices) is some(all) { return Split.exact(all_of(plain + [all])) }

  Split { kept, rest, losses } = @distributed(choices, position, edit budget)
  logic.extend(copied_conjuncts(kept))
  Split { kept: all_of(plain + [@nested(logic) else all_of(logic)]), rest, losses }
}

// Returns one object that asks for all of the parts, if there's a keyword that the target can use
// for that beside anyOf. Nothing is copied.
fn Fitter.nested(self, parts: List<Constraint>) -> Constraint? {
  claim if result is some(found) { @is_same(found, :all_of(parts)) }

  if are_sharing(parts) { return all_of(parts) }

  for slot in [slot_of(parts[0])] + logic_slots {
    tree = paired(parts, slot)
    if @takes(tree) { return tree }
  }

  none
}

// Puts half of the parts in the slot and half in an anyOf, so that many don't make a deep schema.
// allow(may-not-terminate): each call has half of the parts.
fn paired(parts: [Constraint], slot: Slot) -> Constraint {
  claim every context: Context, value: Value {
    holds(context, result, value) == every part in parts { holds(context, part, value) }
  }

  if parts.size <= 1 { return all_of(copy parts) }

  half = parts.size / 2
  :all_of([
    enclosed(paired(parts[..half], slot), slot),
    enclosed(paired(parts[half..], slot), :any_of),
  ])
}

fn enclosed(take whole: Constraint, slot: Slot) -> Constraint {
  claim every context: Context, value: Value {
    holds(context, result, value) == holds(context, old whole, value)
  }

  if slot_of(whole) == slot { return whole }

  match slot {
    :conditional => :conditional(anything(), whole, anything())
    :one_of => :one_of([whole])
    :negation => :negation(:negation(whole))
    else => :any_of([whole])
  }
}

// Puts the earlier choices in each branch of the next, for as long as the budget lasts.
fn Fitter.distributed(
  self,
  choices: List<Constraint>,
  position: Position,
  edit budget: Budget,
) -> Split {
  claim @is_split_of(result, :all_of(choices))

  first = choices.first() else return Split.exact(anything())
  var split = Split.exact(first), size = first.size(), left_out = List<Constraint>()
  spec var joined = first
  for at in 1..choices.size {
    invariant @is_split_of(split, joined)
    invariant every context: Context, value: Value {
      (holds(context, joined, value) and every each in left_out { holds(context, each, value) })
        == every done in choices[..at] { holds(context, done, value) }
    }

    :any_of(branches) = choices[at] else panic("it's given only anyOfs")
    if budget.spend((branches.size - 1) * size, position) {
      split = @within_branches(split, branches, position, edit budget)
      spec joined = Constraint.all_of([joined, choices[at]])
      size = split.kept.size()
    } else {
      left_out.push(choices[at])
    }
  }

  Split {
    kept: split.kept,
    rest: all_of([split.rest] + left_out),
    losses: split.losses + left_out.map(choice => Loss.here(choice, :too_large)),
  }
}

// Adds a choice to a split. A branch that's a reference has to be inlined, and may lose
// something.
fn Fitter.within_branches(
  self,
  take split: Split,
  branches: List<Constraint>,
  position: Position,
  edit budget: Budget,
) -> Split {
  claim every whole: Constraint {
    if @is_split_of(old split, whole) { @is_split_of(result, :all_of([whole, :any_of(branches)])) }
  }

  var next = @fit(rewrite.in_each_branch(split.kept, branches), position.deeper(), edit budget)
  split.kept = :all_of([split.kept, :any_of(branches)])
  if not next.is_exact() { next.rest = split.kept }
  prove @is_split_of(next, split.kept)
  prove every whole: Constraint {
    if @is_split_of(old split, whole) { @is_split_of(split, :all_of([whole, :any_of(branches)])) }
  }

  split.then(next)
}
