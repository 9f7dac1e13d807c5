// Works out whether a value passes. A schema may apply a definition to the same part of a value
// many times, so verdicts are remembered, or the time would multiply with each level.

part of meaning

// Remembering every verdict would nearly double the time of an ordinary check. One that took less
// work than this is found again, which can only add a constant factor.
const min_remembered_work = 64

// Comparing a value with this many in an enum is about as much work as another constraint.
const listed_per_constraint = 4

// The verdicts that definitions have given on a value, and the memos of those parts that have any.
// `work` counts the constraints that were applied, apart from those behind a remembered verdict.
type Memo { verdicts: Map<Size, Bool> = Map(), parts: Map<Size, Memo> = Map(), work: Int = 0 }

spec fn Context.is_right(self, memo: Memo, value: Value) -> Bool {
  (every index, verdict in memo.verdicts { verdict == holds(self, :reference(index), value) })
    and every at, inside in memo.parts { @is_right(inside, part_at(value, at)) }
}

// An array's parts are its items. An object's are its properties, and then their names.
spec fn part_at(value: Value, at: Size) -> Value {
  match value {
    :array(items) if at < items.size => items[at]
    :object(members) if at < members.size => members[at].value
    :object(members) if at < 2 * members.size => :string(members[at - members.size].name)
    else => :null
  }
}

// What's to be done with the latest verdict. These wait in a list, and not on the stack, so that
// each level of a value takes the same amount of the stack whatever the schema is.
type Step =
  | apply(read Constraint)  // This one ignores the verdict.
  | all_of([Constraint])    // These three have the parts that are still to be tried.
  | any_of([Constraint])
  | one_of([Constraint])
  | negate
  | branch(read Constraint, read Constraint)
  | remember(Size, Int)  // These are a definition, and the memo's work before it was applied.

// The verdict that a step turns the latest one into.
spec fn Context.after(self, step: Step, verdict: Bool, value: Value) -> Bool {
  match step {
    :apply(constraint) => holds(self, constraint, value)
    :all_of(rest) => verdict and every part in rest { holds(self, part, value) }
    :any_of(rest) => verdict or any part in rest { holds(self, part, value) }
    :one_of(rest) => verdict != (any part in rest { holds(self, part, value) })
      and every later in 0..rest.size {
        every earlier in 0..later {
          not (holds(self, rest[earlier], value) and holds(self, rest[later], value))
        }
      }
    :negate => not verdict
    :branch(yes, no) => if verdict { holds(self, yes, value) } else { holds(self, no, value) }
    :remember(_, _) => verdict
  }
}

// Taking the steps from the last down to `floor` turns `verdict` into `goal`, and remembers no
// wrong verdict.
spec fn Context.leads_to(
  self,
  steps: [Step],
  floor: Size,
  verdict: Bool,
  goal: Bool,
  value: Value,
) -> Bool {
  if steps.size <= floor { return verdict == goal }

  step = steps[steps.size - 1]
  if step is :remember(index, _) and verdict != holds(self, :reference(index), value) {
    return false
  }

  @leads_to(steps[..steps.size - 1], floor, @after(step, verdict, value), goal, value)
}

pub fn Context.accepts(self, constraint: Constraint, value: Value) -> Bool {
  proved require is_ordered(@definitions)
  claim result == holds(self, constraint, value)

  var steps = List<Step>(), memo = Memo {}
  @check(constraint, value, edit steps, edit memo)
}

// The steps that are already there belong to the values that this one is inside.
fn Context.check(
  self,
  constraint: Constraint,
  value: Value,
  edit steps: List<Step>,
  edit memo: Memo,
) -> Bool {
  from self, constraint
  proved require is_ordered(@definitions) and @is_right(memo, value)
  claim result == holds(self, constraint, value)
  claim @is_right(memo, value) and steps == old steps

  floor = steps.size
  var verdict = @begin(constraint, value, edit steps, edit memo)

  // allow(may-not-terminate): it follows the recursion of `holds`, which is proved to end.
  while steps.size > floor {
    invariant @is_right(memo, value) and floor <= steps.size and steps[..floor] == old steps
    invariant @leads_to(steps, floor, verdict, holds(self, constraint, value), value)

    match steps.remove(steps.size - 1) {
      :apply(next) => verdict = @begin(next, value, edit steps, edit memo)
      :all_of(rest) => if verdict and rest.size > 0 {
        steps.push(:all_of(rest[1..]))
        verdict = @begin(rest[0], value, edit steps, edit memo)
      }
      :any_of(rest) => if not verdict and rest.size > 0 {
        steps.push(:any_of(rest[1..]))
        verdict = @begin(rest[0], value, edit steps, edit memo)
      }
      :one_of(rest) => if verdict {
        // One has passed, so none of the rest may.
        steps.push(:negate)
        steps.push(:any_of(rest))
        verdict = false
      } else if rest.size > 0 {
        steps.push(:one_of(rest[1..]))
        verdict = @begin(rest[0], value, edit steps, edit memo)
      }
      :negate => verdict = not verdict
      :branch(yes, no) => steps.push(if verdict { :apply(yes) } else { :apply(no) })
      :remember(index, start) => if memo.work - start >= min_remembered_work {
        memo.verdicts[index] = verdict
        memo.work = start
      }
    }
  }

  verdict
}

// Returns a verdict, and adds any steps that it takes to turn that into the constraint's.
// allow(may-not-terminate): it recurses as `holds` does, which is proved to end.
inline fn Context.begin(
  self,
  constraint: Constraint,
  value: Value,
  edit steps: List<Step>,
  edit memo: Memo,
) -> Bool {
  from self, constraint
  proved require is_ordered(@definitions) and @is_right(memo, value)
  claim @is_right(memo, value)
  claim (old steps).size <= steps.size and steps[..(old steps).size] == old steps
  claim every floor: Size, goal: Bool {
    if floor <= (old steps).size
        and @leads_to(old steps, floor, holds(self, constraint, value), goal, value) {
      @leads_to(steps, floor, result, goal, value)
    }
  }

  memo.work += 1
  match constraint {
    :rule(rule) => {
      if rule is :values(listed) { memo.work += listed.size / listed_per_constraint }
      return rule.accepts(value)
    }
    :text(check) => return @matcher.accepts(check, value)
    :inside(place, inner) => return @check_at(place, inner, value, edit steps, edit memo)
    :all_of(parts) => {
      steps.push(:all_of(parts))
      return true
    }
    :any_of(parts) => steps.push(:any_of(parts))
    :one_of(parts) => steps.push(:one_of(parts))
    :negation(inner) => {
      steps.push(:negate)
      steps.push(:apply(inner))
    }
    :conditional(test, yes, no) => {
      steps.push(:branch(yes, no))
      steps.push(:apply(test))
    }
    :reference(index) => {
      if memo.verdicts.get(index) is some(verdict) { return verdict }

      definition = @definitions.get(index) else return false
      steps.push(:remember(index, memo.work))
      steps.push(:apply(definition))
    }
  }

  false
}

fn Matcher.accepts(self, check: TextCheck, value: Value) -> Bool {
  match value {
    :string(text) => @matches(check, text)
    :number(_) if @checks_numbers => number_rules(check).all(rule => rule.accepts(value))
    else => true
  }
}

fn Context.check_at(
  self,
  place: Place,
  inner: Constraint,
  value: Value,
  edit steps: List<Step>,
  edit memo: Memo,
) -> Bool {
  from self, inner
  proved require is_ordered(@definitions) and @is_right(memo, value)
  claim result == every child in found_at(@matcher, place, value) { holds(self, inner, child) }
  claim @is_right(memo, value) and steps == old steps

  match (place, value) {
    (:item(at), :array(items)) if at < items.size =>
      return @check_part(inner, value, at, items[at], edit steps, edit memo)
    (:items_from(start), :array(items)) if start < items.size => for at, item in items[start..] {
      if not @check_part(inner, value, start + at, item, edit steps, edit memo) { return false }
    }
    (:property(name), :object(members)) => {
      at = members.find_where(member => member.name == name) else return true
      return @check_part(inner, value, at, members[at].value, edit steps, edit memo)
    }
    (:names, :object(members)) => for at, member in members {
      name: Value = :string(member.name)
      if not @check_part(inner, value, members.size + at, name, edit steps, edit memo) {
        return false
      }
    }
    (_, :object(members)) => for at, member in members {
      if not @selects(place, member.name) { continue }
      if not @check_part(inner, value, at, member.value, edit steps, edit memo) { return false }
    }
    else => {}
  }

  true
}

// The memo is the whole's. Most parts never have a verdict to remember, and so take no memory.
fn Context.check_part(
  self,
  inner: Constraint,
  whole: Value,
  at: Size,
  part: Value,
  edit steps: List<Step>,
  edit memo: Memo,
) -> Bool {
  from self, inner
  proved require is_ordered(@definitions) and @is_right(memo, whole) and part == part_at(whole, at)
  claim result == holds(self, inner, part)
  claim @is_right(memo, whole) and steps == old steps

  if edit memo.parts.get(at) is some(known) {
    verdict = @check(inner, part, edit steps, edit known)
    memo.work += replace(edit known.work, 0)
    return verdict
  }

  var fresh = Memo {}
  verdict = @check(inner, part, edit steps, edit fresh)
  memo.work += replace(edit fresh.work, 0)
  if not (fresh.verdicts.is_empty() and fresh.parts.is_empty()) { memo.parts[at] = fresh }
  verdict
}

fn Context.selects(self, place: Place, name: Text) -> Bool {
  claim result == is_selected(@matcher, place, name)

  match place {
    :matching(pattern) => @matcher.matches(:pattern(pattern), name)
    :other_properties(names, patterns) =>
      not names.has(name) and not patterns.any(pattern => @matcher.matches(:pattern(pattern), name))
    :item(_) | :items_from(_) | :property(_) | :names => false
  }
}
