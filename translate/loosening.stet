// Puts simpler constraints in place of those that the target can't take. They often turn out to say
// just the same.

part of fit

// Keeps what's known to follow from `whole`, and leaves `whole` over unless that says all of it.
fn Fitter.loosened(self, whole: Constraint, take losses: List<Loss>, edit budget: Budget) -> Split {
  proved require gives_up(losses, whole)
  claim @is_fit(result, whole)

  found = if @pays_for_guesses(whole, edit budget) {
    @consequences(whole, guesses.outline(@reasoner, whole), [])
  } else {
    @consequences(whole, [guesses.possible_types(@reasoner, whole)], [], may_list: false)
  }

  kept = @pruned(all_of(found))
  if @reasoner.implies(kept, whole) {
    Split.exact(kept)
  } else {
    Split { kept, rest: whole, losses }
  }
}

// A guess may be a copy of what a definition says, which is as much growth as inlining that.
fn Fitter.pays_for_guesses(self, whole: Constraint, edit budget: Budget) -> Bool {
  budget.spend(guesses.copied_size(@reasoner, whole), Position {})
}

// Returns the guesses that follow from `whole`, that the target can take, and that say more than
// what's `known` already. The last guess is a list of the values that pass.
fn Fitter.consequences(
  self,
  whole: Constraint,
  guessed: [Constraint],
  take known: List<Constraint>,
  may_list: Bool = true,
) -> List<Constraint> {
  claim every each in result { @is_allowed(each) and @reasoner.entails(whole, each, true) }

  var found = List<Constraint>(), so_far: Constraint = :all_of(known)
  for guess in guessed {
    found.push(@consequence(whole, guess, so_far) else continue)
    if edit so_far is :all_of(parts) { parts.push(guess) }
  }

  // A long list isn't worth making if the bounds already say it all.
  if not may_list
      or (@reasoner.long_range(so_far) is not none and @reasoner.implies(so_far, whole)) {
    return found
  }

  if @listing(whole) is some(guess) and @consequence(whole, guess, so_far) is some(listed) {
    found.push(listed)
  }

  found
}

fn Fitter.consequence(
  self,
  whole: Constraint,
  guess: Constraint,
  so_far: Constraint,
) -> Constraint? {
  claim if result is some(found) { @is_allowed(found) and @reasoner.entails(whole, found, true) }

  spelled = try @spelled(guess)
  if @reasoner.implies(whole, guess) and not @reasoner.implies(so_far, guess) {
    spelled
  } else {
    none
  }
}

// Adds what the parts mean together, such as the values of a short range of integers.
fn Fitter.enriched(self, parts: List<Constraint>, edit budget: Budget) -> List<Constraint> {
  claim @is_same(:all_of(result), :all_of(parts))

  whole: Constraint = :all_of(parts)
  if not @pays_for_guesses(whole, edit budget) { return parts }

  guessed = guesses.in_context(@reasoner, whole)
  parts + @consequences(whole, guessed, parts.filter(part => @allows(part)))
}

// Drops each unsupported part that follows from the supported ones.
fn Fitter.without_needless(self, take parts: List<Constraint>) -> List<Constraint> {
  claim @is_same(:all_of(result), :all_of(old parts))

  is_unsupported = parts.map(part => not @allows(part))
  @without_implied(parts, is_unsupported)
}

// Drops each part that's marked as unwanted, if it follows from those that aren't. A part may be a
// very long enum, so those that stay are moved.
fn Fitter.without_implied(
  self,
  take parts: List<Constraint>,
  is_unwanted: [Bool],
) -> List<Constraint> {
  require is_unwanted.size == parts.size
  claim @is_same(:all_of(result), :all_of(old parts))

  var wanted = List<Constraint>()
  for at, part in parts {
    invariant every each in wanted {
      any done in 0..at { parts[done] == each and not is_unwanted[done] }
    }

    if not is_unwanted[at] { wanted.push(part) }
  }

  known: Constraint = :all_of(wanted)
  var needed = List<Constraint>()
  for at, part in take parts {
    invariant every each in needed { (old parts).has(each) }
    invariant every done in 0..at {
      needed.has((old parts)[done])
        or (is_unwanted[done] and @reasoner.entails(known, (old parts)[done], true))
    }

    if not (is_unwanted[at] and @reasoner.implies(known, part)) { needed.push(part) }
  }

  // Every wanted part stays, so what the dropped ones follow from is still asked.
  prove every context: Context, value: Value {
    if holds(context, :all_of(needed), value) { holds(context, known, value) }
  }

  needed
}

// Where a keyword is used twice, keeps only the stricter use.
fn Fitter.pruned(self, take whole: Constraint) -> Constraint {
  proved require @is_allowed(whole)
  claim @is_allowed(result)
  claim @is_same(result, old whole)

  :all_of(parts) = whole else return whole
  var kept = List<Constraint>()
  for at, part in parts {
    invariant every each in kept { @is_allowed(each) }
    invariant every context: Context, value: Value {
      if extends(context, @reasoner.definitions) {
        (every each in kept { holds(context, each, value) })
          == every done in parts[..at] { holds(context, done, value) }
      }
    }

    if part is :rule(:required(_)) | :inside(_, _) {
      kept.push(part)  // The writer merges these.
    } else if not kept.any(other => @overrides(other, part)) {
      kept.retain(other => not @overrides(part, other))
      kept.push(part)
    }
  }

  all_of(kept)
}

fn Fitter.overrides(self, strict: Constraint, loose: Constraint) -> Bool {
  claim if result { @reasoner.entails(strict, loose, true) }

  match (strict, loose) {
    (:rule(a), :rule(b)) => feature_of(a) == feature_of(b) and @reasoner.implies(strict, loose)
    else => strict == loose
  }
}
