// `items` and `additionalProperties` apply to what isn't named beside them. Before one can share an
// object with the places that other parts name, it has to be applied to those as well.

import ../model/constraint { Place }
import ../model/meaning { Matcher, found_at, has_name, is_by_name }
import ../model/value { Value }

// What an object's parts name between them, in order of first appearance.
pub data NamedPlaces { item_count: Size, names: List<Text>, patterns: List<Text> }

pub fn named_in(places: [Place]) -> NamedPlaces {
  var item_count: Size = 0, names = List<Text>(), patterns = List<Text>()
  for place in places {
    match place {
      :item(at) => item_count = max(item_count, at + 1)
      :items_from(start) => item_count = max(item_count, start)
      :property(name) => names.push(name)
      :matching(pattern) => patterns.push(pattern)
      :other_properties(own_names, own_patterns) => {
        // Its own properties came just before it, but without the ones whose schema is `true`.
        for name in reverse own_names {
          if names.last() == name { _ = names.pop() }
        }

        names.extend(own_names)
        patterns.extend(own_patterns)
      }
      :names => {}
    }
  }

  NamedPlaces { item_count, names: Set.of(names).keys(), patterns: Set.of(patterns).keys() }
}

// Divides a place into several, so that "the rest" comes after as much of what's named as it can.
// The package can't tell whether a name matches a pattern, so that's not always all of it.
pub fn spread(place: Place, named: NamedPlaces) -> List<Place> {
  claim every matcher: Matcher, value: Value, child: Value {
    found_at(matcher, place, value).has(child)
      == any each in result { found_at(matcher, each, value).has(child) }
  }

  match place {
    :items_from(start) if start < named.item_count => spread_items(start, named.item_count)
    :other_properties(names, patterns) => spread_properties(names, patterns, named)
    else => [place]
  }
}

fn spread_items(start: Size, end: Size) -> List<Place> {
  proved require start < end
  claim every matcher: Matcher, value: Value, child: Value {
    found_at(matcher, :items_from(start), value).has(child)
      == any each in result { found_at(matcher, each, value).has(child) }
  }

  List.filled_by(end - start, at => Place.item(start + at)) + [Place.items_from(end)]
}

fn spread_properties(names: List<Text>, patterns: List<Text>, named: NamedPlaces) -> List<Place> {
  claim every each in result { is_by_name(each) }
  claim every matcher: Matcher, name: Text {
    has_name(matcher, :other_properties(names, patterns), name)
      == any each in result { has_name(matcher, each, name) }
  }

  own = Set.of(names)
  if not patterns.is_empty() {
    is_reordered = own == Set.of(named.names) and Set.of(patterns) == Set.of(named.patterns)
    return if is_reordered {
      [:other_properties(named.names, named.patterns)]
    } else {
      [:other_properties(names, patterns)]
    }
  }

  more_patterns: List<Text> = if names.is_empty() { named.patterns } else { [] }
  named.names.filter(name => not own.has(name)).map(name => Place.property(name))
    + more_patterns.map(pattern => Place.matching(pattern))
    + [Place.other_properties(Set.of(named.names + names).keys(), more_patterns)]
}
