// How the board takes up an edited table, or waits to.
part of board

// Takes up a new table. If that would move or remove a pinned switch it fails, having taken up only
// what the table requires.
//
// A new feature starts on if it can, and any other stays or returns as it was, unless the table's
// requirements and needs rule that out. A trial is called off, since it was begun on the old
// table's word.
pub fn Board.adopt(edit self, table: Features) {
  require every _, feature in table {
    every need in feature.needs { table.has(need) }
  }

  claim if succeeds { @features == table and @soon_required.is_empty() }

  // Even if the table has to wait, the dimmer can't switch off what it requires.
  claim if fails {
    every name, _ in @switches { @soon_required.has(name) == is_essential(table, name) }
  }

  // The rest of it does wait.
  claim if fails {
    identical(@features, old @features) and every name: Text { not went_off(old self, self, name) }
  }

  // The dimmer takes up its table before every step, so the same one mustn't disturb a trial.
  claim if table == old @features {
    succeeds and identical(self, Board { ..old self, soon_required: @soon_required })
  }

  // A feature that leaves while it's off, on trial or untried is remembered until it returns.
  claim every name: Text {
    @away.has(name)
      == (not @switches.has(name)
        and ((old @switches).get(name) == false
          or old @trial == name
          or (old @untried).has(name)
          or (old @away).has(name)))
  }

  // A feature that's off stays off, and one that's away returns off, unless something required
  // needs it.
  claim every name: Text {
    if ((old @switches).get(name) == false or (old @away).has(name)) and @is_on(name) {
      is_essential(table, name) or (fails and is_needed_by_restored(old self, @switches, name))
    }
  }

  // Nor is a feature left on without the rest of its trial.
  claim if old @trial is some(tried) and @is_on(tried) {
    @trial == tried
      or is_essential(table, tried)
      or (fails and is_needed_by_restored(old self, @switches, tried))
  }

  // Apart from the trial, a feature that's on or new only ends up off for want of a need.
  claim every name, feature in @features {
    if not @is_on(name)
        and (old @switches).get(name) != false
        and old @trial != name
        and not (old @away).has(name) {
      any need in feature.needs { not @is_on(need) }
    }
  }

  if table == @features {
    @soon_required = Set()
    return
  }

  essential = essentials(table)
  switches = @switches_under(table, essential)
  for name, feature in table {
    if feature.is_required and switches.get(name) != true {
      panic("all that a required feature needs is on")
    }
  }

  // The proof of what ends up off is slow without this.
  prove every name, feature in table {
    if switches.get(name) != true and not @owes_trial(name) {
      any need in feature.needs { switches.get(need) != true }
    }
  }

  // The proof of what becomes of the trial is slow without this.
  prove every name: Text {
    if switches.get(name) == true and @owes_trial(name) { is_essential(table, name) }
  }

  if copy @pins_moved(switches).first() is some(name) {
    @require_meanwhile(table, essential)
    fail Problem { message: "the new table would change {name}'s switch, so unpin that first" }
  }

  @entries.append(explain(@switches, switches, name => @edit_reason(name, table, switches)))

  if @trial is some(tried) and switches.get(tried) == true {
    @entries.push(Entry { subject: tried, event: :kept, reason: reasons.trial_kept })
  }

  @away = @away_from(table)
  @untried.retain(name => switches.get(name) == true)
  @switches = switches
  @trial = none
  @features = table
  @soon_required = Set()
}

// Returns the pinned features whose switches this table would move or remove.
pub fn Board.pins_in_way(self, table: Features) -> List<Text> {
  require every _, feature in table {
    every need in feature.needs { table.has(need) }
  }

  @pins_moved(@switches_under(table, essentials(table)))
}

fn Board.pins_moved(self, switches: Map<Text, Bool>) -> List<Text> {
  @pinned.keys().filter(name => switches.get(name) != @switches.get(name))
}

// Returns the switches as they'd be if the table, which has these essentials, were taken up.
fn Board.switches_under(self, table: Features, essential: Set<Text>) -> Map<Text, Bool> {
  claim every name: Text { result.has(name) == table.has(name) }

  // What owes a trial is off unless it's essential, and the rest is only off for want of a need.
  claim every name, feature in table {
    if result.get(name) == true {
      (essential.has(name) or not @owes_trial(name))
        and every need in feature.needs { result.get(need) != false }
    } else {
      @owes_trial(name) or any need in feature.needs { result.get(need) != true }
    }
  }

  owing = table.keys().filter(name => @owes_trial(name) and not essential.has(name))
  switched_off(all_on(table), with_dependents(table, owing))
}

// Returns why a feature's switch changes as this table, with these switches, is taken up.
fn Board.edit_reason(self, name: Str, table: Features, switches: Map<Text, Bool>) -> Text {
  feature = table.get(name) else return reasons.left
  if @trial == name { return reasons.trial_off }
  if switches.get(name) == false {
    if @away.has(name) { return reasons.returned_off }
    return reasons.lacks_needs(feature.needs, switches)
  }

  if not @switches.has(name) and not @away.has(name) { return reasons.joined }
  reasons.required(table, name)
}

// Returns the features that would be away if the table were taken up.
fn Board.away_from(self, table: Features) -> Set<Text> {
  claim every name: Text {
    result.has(name) == (@owes_trial_or_is_untried(name) and not table.has(name))
  }

  var away = @away.union(Set.of(@switches.keys()))
  away.retain(name => @owes_trial_or_is_untried(name) and not table.has(name))
  away
}

// Returns whether the feature is off, on trial or away, so that it takes a trial to restore it.
fn Board.owes_trial(self, name: Str) -> Bool {
  @switches.get(name) == false or @trial == name or @away.has(name)
}

// An untried feature will owe one after its pin. An edit leaves it on meanwhile, but a new pin or
// its leaving the table mustn't spare it the trial.
fn Board.owes_trial_or_is_untried(self, name: Str) -> Bool {
  @owes_trial(name) or @untried.has(name)
}

// Protects the essentials of a table that has to wait, and switches them on with the needs that
// they have today. One that needs a feature that's pinned off, by either table, stays as it is.
fn Board.require_meanwhile(edit self, table: Features, essential: Set<Text>) {
  claim identical(@features, old @features) and identical(@soon_required, essential)
  claim every name: Text {
    if @is_on(name) != (old self).is_on(name) {
      @is_on(name) and (essential.has(name) or is_needed_by_restored(old self, @switches, name))
    }
  }

  claim if old @trial is some(tried) and @trial != tried {
    essential.has(tried) or is_needed_by_restored(old self, @switches, tried)
  }

  pinned_off = @pinned.keys().filter(name => not @is_on(name))
  stuck_today = with_dependents(@features, pinned_off)
  stuck = with_dependents(table, stuck_today.keys())
  free = essential.keys().filter(name => @switches.get(name) == false and not stuck.has(name))
  coming = @with_missing_needs(free)
  prove every name in coming { not stuck_today.has(name) }

  switches = switched_on(@switches, coming)
  prove every name in coming { @switches.get(name) == false and switches.get(name) == true }
  prove every name: Text {
    coming.has(name) or switches.get(name) == @switches.get(name)
  }

  prove every name in coming {
    essential.has(name) or is_needed_by_restored(self, switches, name)
  } by {
    prove essential.has(name) or is_needed_by(@features, coming, name)
  }

  @entries.append(explain(@switches, switches, name => reasons.required_meanwhile(table, name)))

  if @trial is some(tried) and (essential.has(tried) or is_needed_by(@features, coming, tried)) {
    @entries.push(Entry { subject: tried, event: :kept, reason: reasons.trial_kept })
    @trial = none
  }

  @switches = switches
  @soon_required = essential
}

// Returns these features, which are off, and all that would have to come on with them.
fn Board.with_missing_needs(self, names: [Text]) -> Set<Text> {
  proved require every name in names { @switches.get(name) == false }
  claim every name in names { result.has(name) }
  claim every name, feature in @features {
    if result.has(name) {
      every need in feature.needs { result.has(need) or @is_on(need) }
    }
  }

  claim every name in result {
    @switches.get(name) == false and (names.has(name) or is_needed_by(@features, result, name))
  }

  claim every avoided: Set<Text> {
    if has_dependents(@features, avoided) and every name in names { not avoided.has(name) } {
      every name in result.keys() { not avoided.has(name) }
    }
  }

  wanted = with_needs(@features, names)
  missing = Set.of(wanted.keys().filter(name => not @is_on(name)))

  // What's on has all of its needs on, so whatever needs a missing feature is missing too.
  prove every other, feature in @features {
    if wanted.has(other) {
      missing.has(other) or every need in feature.needs { @is_on(need) }
    }
  }

  prove every name in missing { names.has(name) or is_needed_by(@features, missing, name) } by {
    prove wanted.has(name) and not @is_on(name)
    prove names.has(name) or is_needed_by(@features, wanted, name)
  }

  missing
}

fn all_on(features: Features) -> Map<Text, Bool> {
  claim every name: Text {
    result.get(name) == if features.has(name) { some(true) } else { none }
  }

  var switches = Map<Text, Bool>()
  for name, _ in features { switches[name] = true }
  switches
}

fn switched_on(switches: Map<Text, Bool>, coming: Set<Text>) -> Map<Text, Bool> {
  claim every name: Text { result.has(name) == switches.has(name) }
  claim every name, is_on in switches { result.get(name) == (is_on or coming.has(name)) }

  var after = Map<Text, Bool>()
  for name, is_on in switches { after[name] = is_on or coming.has(name) }
  after
}

spec fn is_needed_by_restored(before: Board, after: Map<Text, Bool>, name: Str) -> Bool {
  any other, feature in before.features {
    feature.needs.has(name) and before.switches.get(other) == false and after.get(other) == true
  }
}
