// Restores the properties that have nothing left to check, since a form is drawn from them. It's
// done once the checks are fitted, so it can't crowd one out. The original schema only suggests
// names, and nothing that's taken from it has a say in a verdict.

part of fit

// `originals` has the definitions with their empty fields, and `splits` has what became of each.
pub data FieldRestorer { fitter: Fitter, originals: [Constraint], splits: [Split] }

pub spec fn FieldRestorer.is_ready(self) -> Bool {
  @splits.size == @fitter.reasoner.definitions.size
    and every index, split in @splits { @fitter.is_split_of(split, :reference(index)) }
}

// The target schema gives the same verdict with this split as with `kept`, and the losses cover any
// definition that was inlined.
spec fn FieldRestorer.is_restoration(self, split: Split, kept: Constraint) -> Bool {
  is_unchanged(@splits, split.kept, kept) and @fitter.is_split_of(split, kept)
}

// What the schema says about one value, and what was left over of that.
data Guide { original: List<read Constraint> = [], left_over: List<read Constraint> = [] }

pub fn FieldRestorer.with_fields(
  self,
  split: Split,
  original: Constraint,
  edit budget: Budget,
) -> Split {
  proved require @is_ready()
  claim every whole: Constraint {
    if @fitter.is_fit(split, whole) { @fitter.is_fit(result, whole) }
  }

  claim is_unchanged(@splits, result.kept, split.kept)
  claim if is_writable(@fitter.target, split.kept) { is_writable(@fitter.target, result.kept) }

  if not @fitter.has(:properties) or split.kept == original { return split }

  guide = Guide { original: [original], left_over: [split.rest] }
  restored = @restored_in(split.kept, guide, Position {}, edit budget)
  if @fitter.takes(restored.kept) and not restored.kept.is_nothing() {
    split.then(restored)
  } else {
    split
  }
}

// allow(may-not-terminate): it walks a tree, apart from definitions, which use up the budget.
fn FieldRestorer.restored_in(
  self,
  take kept: Constraint,
  guide: Guide,
  outer: Position,
  edit budget: Budget,
) -> Split {
  proved require @is_ready()
  claim @is_restoration(result, old kept)

  if kept.is_nothing() { return Split.exact(kept) }

  left_over = guide.left_over.flat_map(whole => conjuncts(whole))
  (original, position) =
    @original_parts(guide.original, conjuncts(kept) + left_over, outer, edit budget)
  if not original.any(part => @leads_to_field(part)) { return Split.exact(kept) }

  // Nothing may stand beside this reference, so what the target has of it is inlined.
  if not @fitter.has(:conjunctions) and kept.lone_reference() is some(index) {
    body = @splits[index]
    if @fitter.pay_for_definition(index, body.kept, outer, edit budget) is not none {
      return Split.exact(kept)
    }

    left_over_too = Guide { original: guide.original, left_over: left_over + [body.rest] }
    return body.then(@restored_in(body.kept, left_over_too, outer, edit budget))
  }

  order = @places_in_order(conjuncts(kept), original)
  named = named_in_order(order)
  guides = @guides_by_place(original, left_over, named, position, edit budget)
  spread = @all_spread(kept, named, position, edit budget)
  places = @places_with_room(spread, order, guides)
  @restored_in_each(@with_places(spread, places), guides, position, edit budget)
}

// It moves each kept half, where `Split.all` would copy it again at every level.
fn FieldRestorer.restored_in_each(
  self,
  take parts: List<Constraint>,
  guides: Map<Place, Guide>,
  position: Position,
  edit budget: Budget,
) -> Split {
  proved require @is_ready()
  claim @is_restoration(result, :all_of(old parts))

  var kept = List<Constraint>(), others = List<Split>()
  spec var splits = List<Split>()
  for done, part in take parts {
    invariant splits.size == kept.size == others.size == done
    invariant every at in 0..done {
      @is_restoration(splits[at], (old parts)[at])
        and splits[at] == Split { ..others[at], kept: kept[at] }
    }

    var split = @restored_in_part(part, guides, position, edit budget)
    spec splits = splits + [split]
    kept.push(replace(edit split.kept, anything()))
    others.push(split)
  }

  Split { ..Split.all(others), kept: all_of(kept) }
}

fn FieldRestorer.restored_in_part(
  self,
  take part: Constraint,
  guides: Map<Place, Guide>,
  outer: Position,
  edit budget: Budget,
) -> Split {
  proved require @is_ready()
  claim @is_restoration(result, old part)

  match take part {
    :inside(place, inner) => {
      guide = guides.get(place) else return Split.exact(:inside(place, inner))
      position = Position { ..outer, nesting: outer.nesting + 1 }
      Split { kept, rest, losses } = @restored_in(inner, guide, position, edit budget)
      Split {
        kept: if place is :property(_) { :inside(place, kept) } else { inside(place, kept) },
        rest: inside(place, rest),
        losses: from_outside(place, losses),
      }
    }
    other => Split.exact(other)
  }
}

// Returns the conjuncts of these schemas, and the position that's inside them. A definition is
// followed unless `settled` has a reference to it, which was then kept or given up as a whole.
fn FieldRestorer.original_parts(
  self,
  schemas: [read Constraint],
  settled: [read Constraint],
  outer: Position,
  edit budget: Budget,
) -> (List<read Constraint>, Position) {
  from self, schemas

  var seen = Set.of(settled.filter_map(part => part.lone_reference()))
  var found = List<read Constraint>(), position = outer
  var waiting = schemas.flat_map(whole => conjuncts(whole)).reversed()

  // allow(may-not-terminate): it follows each definition at most once.
  while waiting.pop() is some(part) {
    :reference(index) = part else {
      found.push(part)
      continue
    }

    body = @originals[index]
    if seen.has(index) or not may_have_field(body) { continue }

    seen.add(index)
    if @fitter.pay_for_definition(index, body, outer, edit budget) is not none { continue }

    if @fitter.is_recursive[index] { position.unrolled = outer.unrolled + 1 }
    waiting.append(conjuncts(body).reversed())
  }

  (found, position)
}

// allow(may-not-terminate): it walks a tree.
fn may_have_field(whole: Constraint) -> Bool {
  match whole {
    :inside(:property(_), _) | :reference(_) => true
    :inside(place, inner) => place != :names and may_have_field(inner)
    :all_of(parts) => parts.any(part => may_have_field(part))
    else => false
  }
}

fn FieldRestorer.leads_to_field(self, part: Constraint) -> Bool {
  @fitter.supported_place(part) is not none and may_have_field(part)
}

// Returns the places that are kept and those that may be added, in order of first appearance.
fn FieldRestorer.places_in_order(
  self,
  kept: [read Constraint],
  original: [read Constraint],
) -> List<Place> {
  known = @known_places(kept)
  direct = @direct_places(original, known, @is_closed(kept))
  direct.with_places_from_choices(known)
}

// Returns the places that the kept parts have, with the names beside an `additionalProperties`.
fn FieldRestorer.known_places(self, kept: [read Constraint]) -> Set<Place> {
  places = kept.filter_map(part => @fitter.supported_place(part))
  beside_rest = widening.named_in(places.filter(is_rest)).names
  Set.of(beside_rest.map(name => Place.property(name)) + places)
}

// Says whether no name may be added. A closed object forbids the other names, and for a target that
// lacks either of these features it may have left one out to say so.
fn FieldRestorer.is_closed(self, kept: [read Constraint]) -> Bool {
  kept.any(part => part is :inside(:other_properties(_, []), :any_of([])))
    and not (@fitter.has(:conjunctions) and @fitter.has(:boolean_schemas))
}

// The places that the original has outside any choice, in its order and with its repeats.
// `choice_at` counts those that come before its first choice, or all of them if it has none.
data DirectPlaces { order: List<Place>, choice_at: Size }

// Takes the places that are `known`, and the others that lead to a field.
fn FieldRestorer.direct_places(
  self,
  original: [read Constraint],
  known: Set<Place>,
  is_closed: Bool,
) -> DirectPlaces {
  var order = List<Place>(), choice_at: Size? = none
  for part in original {
    match part {
      :rule(_) | :text(_) => {}
      :inside(place, _) if known.has(place) => order.push(place)
      :inside(:property(_), _) if is_closed => {}
      :inside(place, _) => if @leads_to_field(part) { order.push(place) }
      else => choice_at = choice_at else order.size
    }
  }

  DirectPlaces { choice_at: choice_at else order.size, order }
}

// A place that's known but isn't direct came from a choice that was flattened, and goes where that
// choice stood.
fn DirectPlaces.with_places_from_choices(self, known: Set<Place>) -> List<Place> {
  direct = Set.of(@order)

  // If no direct place is new or repeated, there's nothing to add or to move, and the order that
  // fitting gave is right. Then a name that the choice shares with a later part goes there too.
  keeps_fitted_order = direct.size == @order.size and known.has_all(direct)
  from_choices = known.keys().filter(place => keeps_fitted_order or not direct.has(place))
  Set.of(@order[..@choice_at] + from_choices + @order[@choice_at..]).keys()
}

fn named_in_order(order: [Place]) -> NamedPlaces {
  names = order.filter_map(place => if place is :property(name) { some(name) } else { none })
  NamedPlaces { ..widening.named_in(order.filter(is_rest) + order), names }
}

fn FieldRestorer.guides_by_place(
  self,
  original: [read Constraint],
  left_over: [read Constraint],
  named: NamedPlaces,
  position: Position,
  edit budget: Budget,
) -> Map<Place, Guide> {
  from original, left_over

  var guides = Map<Place, Guide>()
  for part in original {
    :inside(place, inner) = part else continue
    if not @leads_to_field(part) { continue }

    for each in @spread(place, inner, named, position, edit budget) {
      guides.get_or_insert(each, Guide {}).original.push(inner)
    }
  }

  for part in left_over {
    :inside(place, inner) = part else continue
    if not @leads_to_field(part) { continue }

    for each in @spread(place, inner, named, position, edit budget) {
      if edit guides.get(each) is some(guide) { guide.left_over.push(inner) }
    }
  }

  guides
}

// Without conjunctions, `items` and `additionalProperties` have to be applied to the new places.
fn FieldRestorer.spread(
  self,
  place: Place,
  inner: Constraint,
  named: NamedPlaces,
  position: Position,
  edit budget: Budget,
) -> List<Place> {
  claim every matcher: Matcher, value: Value, child: Value {
    found_at(matcher, place, value).has(child)
      == any each in result { found_at(matcher, each, value).has(child) }
  }

  if @fitter.has(:conjunctions) { return [place] }

  // A copy of false would name a property only to forbid it.
  paid_spread(place, inner, named, position, edit budget, may_copy: not inner.is_nothing())
    else [place]
}

// Returns the conjuncts of `whole`, with each place spread.
// allow(may-not-terminate): it walks a tree.
fn FieldRestorer.all_spread(
  self,
  take whole: Constraint,
  named: NamedPlaces,
  position: Position,
  edit budget: Budget,
) -> List<Constraint> {
  claim every context: Context, value: Value {
    holds(context, old whole, value) == every part in result { holds(context, part, value) }
  }

  match take whole {
    :all_of(parts) => {
      var spread = List<Constraint>()
      spec given = parts
      for at, part in take parts {
        invariant every context: Context, value: Value {
          (every each in spread { holds(context, each, value) })
            == every done in given[..at] { holds(context, done, value) }
        }

        spread.append(@all_spread(part, named, position, edit budget))
      }

      spread
    }
    :inside(place, inner) => {
      places = @spread(place, inner, named, position, edit budget)
      if places is [only] { return [:inside(only, inner)] }

      places.map(each => Constraint.inside(each, inner))
    }
    other => [other]
  }
}

// Returns the places that are kept, and those of the guides that there's room for.
fn FieldRestorer.places_with_room(
  self,
  kept: [Constraint],
  order: [Place],
  guides: Map<Place, Guide>,
) -> List<Place> {
  var room = Room(), allowed = Set.of(kept.filter_map(part => @fitter.supported_place(part)))
  for part in kept { _ = room.admit(part) }
  for place in guides.keys().sorted_by(is_rest) {
    guide = guides[place]
    is_forbidden = (guide.original + guide.left_over).any(inner => inner.is_nothing())
    if not is_forbidden and (@fitter.has(:conjunctions) or room.admit(:inside(place, anything()))) {
      allowed.add(place)
    }
  }

  spread_places = guides.keys().filter(place => place is not :property(_))
  Set.of(order + spread_places).keys().filter(place => allowed.has(place))
}

// Gives each of the places one part, in their order, which has all that `parts` ask of it.
fn FieldRestorer.with_places(
  self,
  take parts: List<Constraint>,
  places: [Place],
) -> List<Constraint> {
  claim every context: Context, value: Value {
    (every part in result { holds(context, part, value) })
      == every part in old parts { holds(context, part, value) }
  }

  var gathered = places.map(place => Constraint.inside(place, anything()))
  var positions = Map<Place, Size>()
  for at, place in places { positions[place] = at }
  for part in take parts {
    // A false would swallow any reference beside it, and with it the notes on that definition.
    if part is :inside(place, inner)
        and not (inner.is_nothing() and @fitter.has(:conjunctions))
        and positions.get(place) is some(first) {
      join(edit gathered[first], part)
    } else {
      gathered.push(part)
    }
  }

  gathered
}
