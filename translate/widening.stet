// `items` and `additionalProperties` apply to what isn't named beside them. Before one can share an
// object with the places that other parts name, it has to be applied to those as well.

import ../model/constraint { Place }
import ../model/meaning { Matcher, found_at }
import ../model/value { Value }

// What an object's parts name between them, in order of first appearance.
pub data Named { item_count: Size, names: List<Text>, patterns: List<Text> }

pub fn named_in(places: [Place]) -> Named {
  var item_count: Size = 0, names = List<Text>(), patterns = List<Text>()
  for place in places {
    match place {
      :item(at) => item_count = max(item_count, at + 1)
      :items_from(start) => item_count = max(item_count, start)
      :property(name) => names.push(name)
      :matching(pattern) => patterns.push(pattern)
      :other_properties(own_names, own_patterns) => {
        // Its own properties came just before it, but without the ones whose schema is `true`.
        for name in reverse own_names {
          if names.last() == name { _ = names.pop() }
        }

        names.extend(own_names)
        patterns.extend(own_patterns)
      }
      :names => {}
    }
  }

  Named { item_count, names: Set.of(names).keys(), patterns: Set.of(patterns).keys() }
}

// Divides a place into several, so that "the rest" comes after as much of what's named as it can.
// The package can't tell whether a name matches a pattern, so that's not always all of it.
pub fn spread(place: Place, named: Named) -> List<Place> {
  claim every matcher: Matcher, value: Value, child: Value {
    found_at(matcher, place, value).has(child)
      == any each in result { found_at(matcher, each, value).has(child) }
  }

  match place {
    :items_from(start) if start < named.item_count => List.filled_by(
      named.item_count - start,
      at => Place.item(start + at),
    ) + [Place.items_from(named.item_count)]
    :other_properties(names, []) => {
      own = Set.of(names)
      patterns: List<Text> = if names.is_empty() { named.patterns } else { [] }
      named.names.filter(name => not own.has(name)).map(name => Place.property(name))
        + patterns.map(pattern => Place.matching(pattern))
        + [Place.other_properties(Set.of(named.names + names).keys(), patterns)]
    }
    :other_properties(names, patterns)
      if Set.of(names) == Set.of(named.names) and Set.of(patterns) == Set.of(named.patterns) => [
        Place.other_properties(named.names, named.patterns),
      ]
    else => [place]
  }
}
