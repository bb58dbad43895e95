// Picks products out of a catalog, in a time that doesn't depend on how many others it has.
import ./products { Product }

// Returns those of the names that the catalog has, in its order.
pub fn in_order(catalog: Map<Text, Product>, names: Set<Text>) -> List<Text> {
  claim result == catalog.keys().filter(name => names.has(name))

  spec keys = catalog.keys()
  var places = List<Int>()
  wanted = names.keys()
  for done, name in wanted {
    invariant every at in places { 0 <= at < keys.size }
    invariant every at in 0..keys.size { places.has(at) == wanted[..done].has(keys[at]) }

    if catalog.position(name) is some(at) { places.push(at) }
  }

  places.sort()
  prove places.all_distinct(at => at)
  proof picks_in_order(keys, names, places)
  places.map(at => catalog.key_at(at))
}

proof fn picks_in_order(keys: [Text], names: Set<Text>, places: [Int]) {
  require places.strictly_sorted((a, b) => a < b)
  require every at in places { 0 <= at < keys.size }
  require every at in 0..keys.size { places.has(at) == names.has(keys[at]) }
  decreases keys.size

  spec picked = keys.filter(name => names.has(name))
  claim picked.size == places.size and every nth, at in places { picked[nth] == keys[at] }

  if keys.last() is some(last) {
    rest = if names.has(last) { places[..places.size - 1] } else { places }
    picks_in_order(keys[..keys.size - 1], names, rest)
  }
}
