// Walks over a table's needs, from a feature to what it needs or to what needs it.
import graph
import ./features { Features }

// Returns the required features, and all that they need.
pub fn essentials(table: Features) -> Set<Text> {
  proved require every _, feature in table {
    every need in feature.needs { table.has(need) }
  }

  claim every name in result { is_essential(table, name) }
  claim keeps_required(table, result)

  with_needs(table, table.keys().filter(name => table[name].is_required))
}

// Returns these features, and all that they need, directly or not.
pub fn with_needs(features: Features, names: [Text]) -> Set<Text> {
  proved require every name in names { features.has(name) }
  proved require every _, feature in features {
    every need in feature.needs { features.has(need) }
  }

  claim every name in names { result.has(name) }
  claim every name in result { features.has(name) }
  claim has_needs(features, result)
  claim every name in result { names.has(name) or is_needed_by(features, result, name) }

  // It can't lead out of a set that has all that its members need, if it begins there.
  claim every kept: Set<Text> {
    if has_needs(features, kept) and every name in names { kept.has(name) } {
      every name in result.keys() { kept.has(name) }
    }
  }

  // It can't lead into a set that has all that needs its members, unless it begins there.
  claim every avoided: Set<Text> {
    if has_dependents(features, avoided) and every name in names { not avoided.has(name) } {
      every name in result.keys() { not avoided.has(name) }
    }
  }

  found = graph.reachable(names, name => features[name].needs)

  // Each is one of these, or is needed by one that was found earlier.
  spec trail = found.keys()
  prove every name in trail { features.has(name) }
  prove every at, name in trail {
    names.has(name) or any earlier in 0..at { features[trail[earlier]].needs.has(name) }
  }

  found
}

// Returns these features, and all that need one of them, directly or not.
pub fn with_dependents(features: Features, names: [Text]) -> Set<Text> {
  claim every name in names { result.has(name) }
  claim has_dependents(features, result)
  claim if names.is_empty() { result.is_empty() }
  claim every name in result { names.has(name) or needs_any(features, name, result) }

  var found = Set.of(names)
  loop {
    invariant every name in found { names.has(name) or needs_any(features, name, found) }

    var more = List<Text>()
    for name, feature in features {
      invariant every added in more { needs_any(features, added, found) }

      if not found.has(name) and feature.needs.any(need => found.has(need)) { more.push(name) }
    }

    if more.is_empty() { return found }
    found.extend(more)
  }
}

pub fn is_needed_by(features: Features, others: Set<Text>, name: Str) -> Bool {
  any other, feature in features { others.has(other) and feature.needs.has(name) }
}

// Whether the feature is required, or a required one needs it, directly or not. That is, there's
// no way to keep the required features and their needs without it.
pub spec fn is_essential(table: Features, name: Str) -> Bool {
  every kept: Set<Text> {
    if keeps_required(table, kept) { kept.has(name) }
  }
}

spec fn keeps_required(table: Features, kept: Set<Text>) -> Bool {
  every name, feature in table {
    if kept.has(name) {
      every need in feature.needs { kept.has(need) }
    } else {
      not feature.is_required
    }
  }
}

spec fn has_needs(features: Features, names: Set<Text>) -> Bool {
  every name, feature in features {
    not names.has(name) or every need in feature.needs { names.has(need) }
  }
}

pub spec fn has_dependents(features: Features, names: Set<Text>) -> Bool {
  every name, feature in features {
    names.has(name) or every need in feature.needs { not names.has(need) }
  }
}

spec fn needs_any(features: Features, name: Str, others: Set<Text>) -> Bool {
  features.get(name) is some(feature) and any need in feature.needs { others.has(need) }
}
