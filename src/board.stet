// The switches, and every way that they can change. This module keeps the rules, whatever its
// callers ask for. It reads no clock, and knows nothing of the services' health.
import json { Json }
import time
import ./entries { Entry, added, explain, is_explained, is_true, is_unpinning }
import ./features { Features }
import ./needs {
  essentials, has_dependents, is_essential, is_needed_by, with_dependents, with_needs,
}
import ./problem { Problem }
import ./reasons

pub type Board {
  pub readonly switches: Map<Text, Bool> = Map(),  // Checkout reads this one.
  pub readonly pinned: Set<Text> = Set(),
  pub readonly deadlines: Map<Text, Moment> = Map(),  // When each pin that has a time runs out.
  // The features that a timed pin brought on in place of a trial, and that go off again after it.
  pub readonly untried: Set<Text> = Set(),
  pub readonly trial: Text? = none,
  // The waits that failed trials have lengthened.
  pub readonly waits: Map<Text, time.Seconds> = Map(),
  pub readonly features: Features = Map(),
  // The features that left the table while they were off, on trial or untried.
  pub readonly away: Set<Text> = Set(),
  // What a table that's waiting for a pin requires, or needs for that.
  pub readonly soon_required: Set<Text> = Set(),
  // What has happened since the journal last took the entries.
  pub readonly entries: List<Entry> = [],
}
  claim every name, _ in @switches { @features.has(name) }
  claim every name, _ in @features { @switches.has(name) }
  claim every name in @away { not @switches.has(name) }
  claim every name, _ in @deadlines { @pinned.has(name) }
  claim every name in @untried { @switches.get(name) == true and @trial != name }

  claim every _, feature in @features {
    every need in feature.needs { @features.has(need) }
  }

  // A required feature is always on.
  claim every name, feature in @features {
    if feature.is_required { @switches.get(name) == true }
  }

  // A feature is never on while one that it needs is off.
  claim every name, feature in @features {
    if @switches.get(name) == true {
      every need in feature.needs { @switches.get(need) == true }
    }
  }

  // The feature on trial is on, and nothing stands in the way of switching it off again.
  claim if @trial is some(tried) {
    @switches.get(tried) == true and not @pinned.has(tried) and every name, feature in @features {
      if name == tried { not feature.is_required }
        and if @switches.get(name) == true { not feature.needs.has(tried) }
    }
  }

  claim if @trial is some(tried) { not @soon_required.has(tried) }

  // Only a person makes a pin, changes its time or moves a pinned switch.
  claim every method except [pin] {
    every name in @pinned {
      (old @pinned).has(name)
        and @deadlines.get(name) == (old @deadlines).get(name)
        and @switches.get(name) == (old @switches).get(name)
    }
  }

  // A pin lasts until a person takes it out, or it runs out.
  claim every method except [unpin, end_pins, lift_pins] {
    every name in old @pinned { @pinned.has(name) }
  }

  // Only a pin makes a feature untried.
  claim every method except [pin] {
    every name in @untried { (old @untried).has(name) }
  }

  // It stays so for as long as it's on, unless a person or the end of its pin says otherwise.
  claim every method except [pin, unpin, end_pins] {
    every name in old @untried { @untried.has(name) == @is_on(name) }
  }

  // Only an edit changes what's required, or what a feature needs.
  claim every method except [adopt, require_meanwhile] {
    identical(@features, old @features) and identical(@soon_required, old @soon_required)
  }

  // Only an edit changes which features are away.
  claim every method except [adopt] { identical(@away, old @away) }

  // What a waiting table requires never goes off.
  claim every method {
    every name in @soon_required {
      if (old @switches).get(name) == true { @switches.get(name) == true }
    }
  }

  // The dimmer only restores a feature as the one trial. `adopt` and `pin` say what they restore.
  claim every method except [adopt, require_meanwhile, pin] {
    every name: Text {
      if @switches.get(name) == true and (old @switches).get(name) != true {
        old @trial is none and @trial == name
      }
    }
  }

  // Nothing else begins a trial, or hands one on to another feature.
  claim every method except [start_trial] { @trial is none or @trial == old @trial }

  // A trial stays the one trial until it passes or its feature goes off. `adopt` and `pin` each
  // have one more way to end it.
  claim every method except [adopt, require_meanwhile, pin, pass_trial] {
    if old @trial is some(tried) and @switches.get(tried) == true { @trial == tried }
  }

  // A feature's wait stays as it is until a trial is judged, even if it leaves the table.
  claim every method except [pass_trial, fail_trial] { identical(@waits, old @waits) }

  // And then only the wait of the feature on trial changes.
  claim every method {
    every name: Text {
      old @trial == name or @waits.get(name) == (old @waits).get(name)
    }
  }

  // Whenever a switch is set, changed or removed, there's a new entry that says so.
  claim every method except [take_entries] {
    every name: Text {
      @switches.get(name) == (old @switches).get(name)
        or is_explained(added(old @entries, @entries), name, @switches.get(name))
    }
  }

  // No entry tells of a switch that didn't happen.
  claim every method except [take_entries] {
    every entry in added(old @entries, @entries) { is_true(entry, old @switches, @switches) }
  }

  // No trial ends without an entry.
  claim every method except [take_entries] {
    if old @trial is some(tried) and @trial != tried {
      any entry in added(old @entries, @entries) { entry.subject == tried }
    }
  }

  // No entry is dropped or moved before the journal takes it.
  claim every method except [take_entries] { (old @entries).is_prefix_of(@entries) }

pub Board is Json { skip entries }

// Whether a failed trial has lengthened the wait. A Duration stops growing at its largest value,
// so this excuses a wait that's already longer than any that could matter.
pub spec fn is_lengthened(was: Duration, wait: Duration) -> Bool {
  thousand_years = 24h * 365_000
  wait > was or was > thousand_years
}

spec fn has_run_out(board: Board, name: Str, now: Moment) -> Bool {
  board.deadlines.get(name) is some(deadline) and now >= deadline
}

// Whether there's no way to switch the feature off, with all that needs it, that spares what's
// protected.
spec fn is_held_on(board: Board, name: Str) -> Bool {
  every going: Set<Text> {
    if has_dependents(board.features, going) and spares_protected(board, going) {
      not going.has(name)
    }
  }
}

spec fn spares_protected(board: Board, going: Set<Text>) -> Bool {
  every name in going { not (board.is_on(name) and board.is_protected(name)) }
}

pub spec fn went_off(before: Board, after: Board, name: Str) -> Bool {
  before.is_on(name) and not after.is_on(name)
}

pub spec fn lost_a_need(before: Board, after: Board, name: Str) -> Bool {
  before.features.get(name) is some(feature)
    and any need in feature.needs { went_off(before, after, need) }
}

spec fn is_needed_by_restored(before: Board, after: Map<Text, Bool>, name: Str) -> Bool {
  any other, feature in before.features {
    feature.needs.has(name) and before.switches.get(other) == false and after.get(other) == true
  }
}

pub fn Board.new() -> Board { Board {} }

pub fn Board.is_on(self, name: Str) -> Bool { @switches.get(name) == true }

pub spec fn Board.leans_on(self, name: Str, service: Str) -> Bool {
  @features.get(name) is some(feature) and feature.loads.has(service)
}

// Returns whether the dimmer has to leave this feature's switch alone.
pub fn Board.is_protected(self, name: Str) -> Bool {
  @pinned.has(name)
    or @soon_required.has(name)
    or (@features.get(name) is some(feature) and feature.is_required)
}

// Returns how long this feature has to stay off before a trial.
pub fn Board.wait(self, name: Str, first_wait: Duration) -> Duration {
  claim result >= first_wait
  claim if @waits.get(name) is some(lengthened) { result >= lengthened }
  claim result == first_wait or result == @waits.get(name)

  if @waits.get(name) is some(lengthened) and lengthened > first_wait {
    lengthened
  } else {
    first_wait
  }
}

pub fn Board.can_try(self, name: Str) -> Bool {
  feature = @features.get(name) else return false
  @trial is none
    and not @is_on(name)
    and not @is_protected(name)
    and feature.needs.all(need => @is_on(need))
}

pub fn Board.take_entries(edit self) -> List<Entry> {
  claim result == old @entries and identical(@switches, old @switches)

  replace(edit @entries, [])
}

// Returns the entries that tell of this board's taking the place of another.
pub fn Board.explain_replacing(self, other: Board, reason: Str) -> List<Entry> {
  explain(other.switches, @switches, _ => reason) + @pins_lost_from(other).map(name => Entry {
    subject: name,
    event: if @pinned.has(name) { :pinned } else { :unpinned },
    reason: reasons.pin_lost(reason),
  })
}

// Returns the features whose pin on the other board isn't just the same on this one.
pub fn Board.pins_lost_from(self, other: Board) -> List<Text> {
  other.pinned.keys().filter(name => {
    not @pinned.has(name)
      or @is_on(name) != other.is_on(name)
      or @deadlines.get(name) != other.deadlines.get(name)
  })
}

// Switches these features off, along with all that needs them.
pub fn Board.dim(edit self, names: [Text], reason: Str) {
  claim every name: Text {
    if @is_on(name) { (old self).is_on(name) }
  }

  claim if succeeds {
    every name in names { not @is_on(name) }
  }

  // Nothing goes but these, and what loses a need.
  claim every name: Text {
    if went_off(old self, self, name) {
      not names.is_empty() and (names.has(name) or lost_a_need(old self, self, name))
    }
  }

  going = with_dependents(@features, names)
  for name in going {
    if @is_on(name) and @is_protected(name) {
      fail Problem { message: "{name} has to stay on, since it's required or pinned" }
    }
  }

  prove every name, feature in @features {
    if feature.is_required { not going.has(name) }
  }

  switches = switched_off(@switches, going)
  prove every name, feature in @features {
    if feature.is_required { switches.get(name) == true }
  }

  @entries.append(explain(@switches, switches, name => {
    if names.has(name) { reason } else { reasons.lacks_needs(@features[name].needs, switches) }
  }))

  @switches = switches
  @untried = @untried.difference(going)
  if @trial is some(tried) and going.has(tried) { @trial = none }
}

pub fn Board.start_trial(edit self, name: Str, reason: Str) {
  claim succeeds == (old self).can_try(name)
  claim if succeeds { @trial == name }

  if not @can_try(name) { fail Problem { message: "{name} can't be tried now" } }
  @switches[name] = true
  @trial = name
  @entries.push(Entry { subject: name, event: :on, reason })
}

pub fn Board.pass_trial(edit self, reason: Str) {
  require @trial is not none
  claim identical(@switches, old @switches)
  claim @trial is none and if old @trial is some(tried) { not @waits.has(tried) }

  tried = @trial.take() else panic("a trial is required")
  @waits.swap_remove(tried)
  @entries.push(Entry { subject: tried, event: :kept, reason })
}

// The wait doubles without a cap. It only gets long after trouble that has lasted about as long.
pub fn Board.fail_trial(edit self, first_wait: Duration, reason: Str) {
  require @trial is not none and first_wait > 0s
  claim if old @trial is some(tried) {
    not @is_on(tried)
      and is_lengthened((old self).wait(tried, first_wait), @wait(tried, first_wait))
  }

  claim if old @trial is some(tried) { @waits.get(tried) == (old self).wait(tried, first_wait) * 2 }

  tried = copy @trial else panic("a trial is required")
  wait = @wait(tried, first_wait) * 2
  @trial = none
  @switches[tried] = false
  @waits[tried] = wait
  @entries.push(Entry { subject: tried, event: :off, reason: reasons.with_new_wait(reason, wait) })
}

// Sets a switch for a person. Pinning a feature off takes all that needs it off too, but pinning
// one on restores nothing else.
pub fn Board.pin(edit self, name: Str, is_on: Bool, reason: Str, deadline: Moment? = none) {
  claim if succeeds { @pinned.has(name) and @is_on(name) == is_on }
  claim if fails { identical(self, old self) }

  // The new pin has its own time or none. It will take the feature off again just if it has a time,
  // and spares it a trial or renews a pin that did.
  claim if succeeds {
    @deadlines.get(name) == deadline
      and @untried.has(name)
        == (is_on
          and deadline is not none
          and (not (old self).is_on(name) or old @trial == name or (old @untried).has(name)))
  }

  claim every other: Text {
    other == name
      or (@deadlines.get(other) == (old @deadlines).get(other)
        and @untried.has(other) == ((old @untried).has(other) and @is_on(other)))
  }

  claim every other in old @pinned {
    @pinned.has(other) and (other == name or @is_on(other) == (old self).is_on(other))
  }

  // No other feature is pinned, or comes on.
  claim every other in @pinned { other == name or (old @pinned).has(other) }
  claim every other: Text {
    if other != name and @is_on(other) { (old self).is_on(other) }
  }

  // No other goes off, unless it loses a need.
  claim every other: Text {
    if other != name and went_off(old self, self, other) { lost_a_need(old self, self, other) }
  }

  // Another feature's trial goes on, unless that feature goes off.
  claim if old @trial is some(tried) and tried != name and @is_on(tried) { @trial == tried }

  feature = @features.get(name) else fail Problem { message: "there's no feature named {name}" }
  if feature.is_required {
    fail Problem { message: "{name} is required, so it's always on" }
  }

  is_untried = is_on and deadline is not none and @owes_trial_or_is_untried(name)
  if is_on {
    for need in feature.needs {
      if not @is_on(need) or @trial == need {
        fail Problem { message: "{name} needs {need}, which is off or on trial, so pin that first" }
      }
    }

    if not @is_on(name) { @entries.push(Entry { subject: name, event: :on, reason }) }
    @switches[name] = true
    if @trial == name { @trial = none }
  } else {
    // `dim` refuses a pinned feature, so any old pin has to go first. That's done on a copy, since
    // `dim` may still refuse, and the old pin then has to stay.
    var released = copy self
    released.pinned.swap_remove(name)
    released.deadlines.swap_remove(name)
    released.dim([name], reason)
    self = released
  }

  @pinned.add(name)
  if deadline is some(end) { @deadlines[name] = end } else { @deadlines.swap_remove(name) }
  if is_untried { @untried.add(name) } else { @untried.swap_remove(name) }
  @entries.push(Entry { subject: name, event: :pinned, reason })
}

// Hands a switch back to the dimmer as it stands.
pub fn Board.unpin(edit self, name: Str, reason: Str) {
  claim identical(@switches, old @switches)
  claim every other: Text {
    @pinned.has(other) == (other != name and (old @pinned).has(other))
  }

  claim if succeeds {
    every other: Text {
      @untried.has(other) == (other != name and (old @untried).has(other))
    }
  }

  if not @pinned.has(name) { fail Problem { message: "{name} isn't pinned" } }
  @pinned.swap_remove(name)
  @deadlines.swap_remove(name)
  @untried.swap_remove(name)
  @entries.push(Entry { subject: name, event: :unpinned, reason })
}

// Lifts each pin that has run out, and switches off again the untried features that no pin holds on
// any longer. Returns false if there was nothing to do.
pub fn Board.end_pins(edit self, now: Moment) -> Bool {
  claim if not result { identical(self, old self) }

  // A pin is lifted just when it has a time and that's up, and the journal says so.
  claim every name in old @pinned {
    @pinned.has(name) == not has_run_out(old self, name, now)
      and (@pinned.has(name) or is_unpinning(added(old @entries, @entries), name))
  }

  // Nothing goes off but an untried feature that has no pin now, and what loses a need.
  claim every name: Text {
    if went_off(old self, self, name) {
      ((old @untried).has(name) and not @pinned.has(name)) or lost_a_need(old self, self, name)
    }
  }

  // Such a feature does go, unless that would take off one that's required or pinned.
  claim every name in old @untried {
    if @is_on(name) { is_held_on(self, name) }
  }

  // One that's left on still has to go later, unless a table requires it or needs it for that.
  claim every name in old @untried {
    if @is_on(name) and not @untried.has(name) {
      not @pinned.has(name) and (is_essential(@features, name) or @soon_required.has(name))
    }
  }

  // All are lifted first, so that a pin that's over holds nothing on.
  lifted = @lift_pins(now)
  loose = @untried.keys().filter(name => not @pinned.has(name))
  if loose.is_empty() { return not lifted.is_empty() }

  essential = essentials(@features).union(@soon_required)
  held = @held_on()
  excused = loose.filter(name => essential.has(name))
  going = loose.filter(name => not held.has(name))
  if lifted.is_empty() and excused.is_empty() and going.is_empty() { return false }

  // One that has to wait for another pin is told of once, as its own is lifted.
  kept = loose.filter(name => essential.has(name) or (held.has(name) and lifted.has(name)))
  @entries.append(kept.map(name => {
    Entry { subject: name, event: :kept, reason: reasons.untried_kept(essential.has(name)) }
  }))

  spec before = self
  @untried = @untried.difference(Set.of(excused))
  @dim(going, reasons.untried_off) catch e { panic("nothing that has to stay on needs these: {e}") }

  prove every name in loose {
    if @is_on(name) { held.has(name) }
  }

  prove every name: Text {
    if before.is_on(name) and before.is_protected(name) { @is_on(name) and @is_protected(name) }
  }

  prove every names: Set<Text> {
    if spares_protected(self, names) { spares_protected(before, names) }
  }

  prove every name in held { is_held_on(self, name) }
  prove every name in old @untried {
    if @is_on(name) and not @untried.has(name) { excused.has(name) }
  }

  true
}

// Hands back each switch whose pin has run out, as it stands, and returns their names.
fn Board.lift_pins(edit self, now: Moment) -> Set<Text> {
  claim if result.is_empty() { identical(self, old self) }
  claim identical(@switches, old @switches) and identical(@untried, old @untried)
  claim every name in old @pinned {
    @pinned.has(name) == not has_run_out(old self, name, now)
      and (@pinned.has(name) or is_unpinning(added(old @entries, @entries), name))
  }

  due = @deadlines.keys().filter(name => @deadlines[name] <= now)
  if due.is_empty() { return Set() }

  lifted = Set.of(due)
  @pinned = @pinned.difference(lifted)
  @deadlines.retain((name, _) => not lifted.has(name))
  @entries.append(due.map(name => {
    Entry { subject: name, event: :unpinned, reason: reasons.pin_ran_out }
  }))

  lifted
}

// Returns the features that the dimmer has to leave on, and all that they need.
fn Board.held_on(self) -> Set<Text> {
  claim every name in result { is_held_on(self, name) }

  protected = @features.keys().filter(name => @is_on(name) and @is_protected(name))
  with_needs(@features, protected)
}

// Takes up a new table. If that would move or remove a pinned switch it fails, having taken up only
// what the table requires.
//
// A new feature starts on if it can, and any other stays or returns as it was, unless the table's
// requirements and needs rule that out. A trial is called off, since it was begun on the old
// table's word.
pub fn Board.adopt(edit self, table: Features) {
  require every _, feature in table {
    every need in feature.needs { table.has(need) }
  }

  claim if succeeds { @features == table and @soon_required.is_empty() }

  // Even if the table has to wait, the dimmer can't switch off what it requires.
  claim if fails {
    every name, _ in @switches { @soon_required.has(name) == is_essential(table, name) }
  }

  // The rest of it does wait.
  claim if fails {
    identical(@features, old @features) and every name: Text { not went_off(old self, self, name) }
  }

  // The dimmer takes up its table before every step, so the same one mustn't disturb a trial.
  claim if table == old @features {
    succeeds and identical(self, Board { ..old self, soon_required: @soon_required })
  }

  // A feature that leaves while it's off, on trial or untried is remembered until it returns.
  claim every name: Text {
    @away.has(name)
      == (not @switches.has(name)
        and ((old @switches).get(name) == false
          or old @trial == name
          or (old @untried).has(name)
          or (old @away).has(name)))
  }

  // A feature that's off stays off, and one that's away returns off, unless something required
  // needs it.
  claim every name: Text {
    if ((old @switches).get(name) == false or (old @away).has(name)) and @is_on(name) {
      is_essential(table, name) or (fails and is_needed_by_restored(old self, @switches, name))
    }
  }

  // Nor is a feature left on without the rest of its trial.
  claim if old @trial is some(tried) and @is_on(tried) {
    @trial == tried
      or is_essential(table, tried)
      or (fails and is_needed_by_restored(old self, @switches, tried))
  }

  // Apart from the trial, a feature that's on or new only ends up off for want of a need.
  claim every name, feature in @features {
    if not @is_on(name)
        and (old @switches).get(name) != false
        and old @trial != name
        and not (old @away).has(name) {
      any need in feature.needs { not @is_on(need) }
    }
  }

  if table == @features {
    @soon_required = Set()
    return
  }

  essential = essentials(table)
  switches = @switches_under(table, essential)
  for name, feature in table {
    if feature.is_required and switches.get(name) != true {
      panic("all that a required feature needs is on")
    }
  }

  // The proof of what ends up off is slow without this.
  prove every name, feature in table {
    if switches.get(name) != true and not @owes_trial(name) {
      any need in feature.needs { switches.get(need) != true }
    }
  }

  if copy @pins_moved(switches).first() is some(name) {
    @require_meanwhile(table, essential)
    fail Problem { message: "the new table would change {name}'s switch, so unpin that first" }
  }

  @entries.append(explain(@switches, switches, name => @edit_reason(name, table, switches)))

  if @trial is some(tried) and switches.get(tried) == true {
    @entries.push(Entry { subject: tried, event: :kept, reason: reasons.trial_kept })
  }

  @away = @away_from(table)
  @untried.retain(name => switches.get(name) == true)
  @switches = switches
  @trial = none
  @features = table
  @soon_required = Set()
}

// Returns why a feature's switch changes as this table, with these switches, is taken up.
fn Board.edit_reason(self, name: Str, table: Features, switches: Map<Text, Bool>) -> Text {
  feature = table.get(name) else return reasons.left
  if @trial == name { return reasons.trial_off }
  if switches.get(name) == false {
    if @away.has(name) { return reasons.returned_off }
    return reasons.lacks_needs(feature.needs, switches)
  }

  if not @switches.has(name) and not @away.has(name) { return reasons.joined }
  reasons.required(table, name)
}

// Returns the pinned features whose switches this table would move or remove.
pub fn Board.pins_in_way(self, table: Features) -> List<Text> {
  require every _, feature in table {
    every need in feature.needs { table.has(need) }
  }

  @pins_moved(@switches_under(table, essentials(table)))
}

fn Board.pins_moved(self, switches: Map<Text, Bool>) -> List<Text> {
  @pinned.keys().filter(name => switches.get(name) != @switches.get(name))
}

// Returns the switches as they'd be if the table, which has these essentials, were taken up.
fn Board.switches_under(self, table: Features, essential: Set<Text>) -> Map<Text, Bool> {
  owing = table.keys().filter(name => @owes_trial(name) and not essential.has(name))
  switched_off(all_on(table), with_dependents(table, owing))
}

// Returns the features that would be away if the table were taken up.
fn Board.away_from(self, table: Features) -> Set<Text> {
  claim every name: Text {
    result.has(name) == (@owes_trial_or_is_untried(name) and not table.has(name))
  }

  var away = @away.union(Set.of(@switches.keys()))
  away.retain(name => @owes_trial_or_is_untried(name) and not table.has(name))
  away
}

// Returns whether the feature is off, on trial or away, so that it takes a trial to restore it.
fn Board.owes_trial(self, name: Str) -> Bool {
  @switches.get(name) == false or @trial == name or @away.has(name)
}

// An untried feature will owe one after its pin. An edit leaves it on meanwhile, but a new pin or
// its leaving the table mustn't spare it the trial.
fn Board.owes_trial_or_is_untried(self, name: Str) -> Bool {
  @owes_trial(name) or @untried.has(name)
}

// Protects the essentials of a table that has to wait, and switches them on with the needs that
// they have today. One that needs a feature that's pinned off, by either table, stays as it is.
fn Board.require_meanwhile(edit self, table: Features, essential: Set<Text>) {
  claim identical(@features, old @features) and identical(@soon_required, essential)
  claim every name: Text {
    if @is_on(name) != (old self).is_on(name) {
      @is_on(name) and (essential.has(name) or is_needed_by_restored(old self, @switches, name))
    }
  }

  claim if old @trial is some(tried) and @trial != tried {
    essential.has(tried) or is_needed_by_restored(old self, @switches, tried)
  }

  pinned_off = @pinned.keys().filter(name => not @is_on(name))
  stuck_today = with_dependents(@features, pinned_off)
  stuck = with_dependents(table, stuck_today.keys())
  free = essential.keys().filter(name => @switches.get(name) == false and not stuck.has(name))
  coming = @with_missing_needs(free)
  prove every name in coming { not stuck_today.has(name) }

  switches = switched_on(@switches, coming)
  prove every name in coming { @switches.get(name) == false and switches.get(name) == true }
  prove every name: Text {
    coming.has(name) or switches.get(name) == @switches.get(name)
  }

  prove every name in coming {
    essential.has(name) or is_needed_by_restored(self, switches, name)
  } by {
    prove essential.has(name) or is_needed_by(@features, coming, name)
  }

  @entries.append(explain(@switches, switches, name => reasons.required_meanwhile(table, name)))

  if @trial is some(tried) and (essential.has(tried) or is_needed_by(@features, coming, tried)) {
    @entries.push(Entry { subject: tried, event: :kept, reason: reasons.trial_kept })
    @trial = none
  }

  @switches = switches
  @soon_required = essential
}

// Returns these features, which are off, and all that would have to come on with them.
fn Board.with_missing_needs(self, names: [Text]) -> Set<Text> {
  proved require every name in names { @switches.get(name) == false }
  claim every name in names { result.has(name) }
  claim every name, feature in @features {
    if result.has(name) {
      every need in feature.needs { result.has(need) or @is_on(need) }
    }
  }

  claim every name in result {
    @switches.get(name) == false and (names.has(name) or is_needed_by(@features, result, name))
  }

  claim every avoided: Set<Text> {
    if has_dependents(@features, avoided) and every name in names { not avoided.has(name) } {
      every name in result.keys() { not avoided.has(name) }
    }
  }

  wanted = with_needs(@features, names)
  missing = Set.of(wanted.keys().filter(name => not @is_on(name)))

  // What's on has all of its needs on, so whatever needs a missing feature is missing too.
  prove every other, feature in @features {
    if wanted.has(other) {
      missing.has(other) or every need in feature.needs { @is_on(need) }
    }
  }

  prove every name in missing { names.has(name) or is_needed_by(@features, missing, name) } by {
    prove wanted.has(name) and not @is_on(name)
    prove names.has(name) or is_needed_by(@features, wanted, name)
  }

  missing
}

fn all_on(features: Features) -> Map<Text, Bool> {
  claim every name: Text {
    result.get(name) == if features.has(name) { some(true) } else { none }
  }

  var switches = Map<Text, Bool>()
  for name, _ in features { switches[name] = true }
  switches
}

fn switched_off(switches: Map<Text, Bool>, going: Set<Text>) -> Map<Text, Bool> {
  claim every name: Text { result.has(name) == switches.has(name) }
  claim every name, is_on in switches { result.get(name) == (is_on and not going.has(name)) }

  var after = Map<Text, Bool>()
  for name, is_on in switches { after[name] = is_on and not going.has(name) }
  after
}

fn switched_on(switches: Map<Text, Bool>, coming: Set<Text>) -> Map<Text, Bool> {
  claim every name: Text { result.has(name) == switches.has(name) }
  claim every name, is_on in switches { result.get(name) == (is_on or coming.has(name)) }

  var after = Map<Text, Bool>()
  for name, is_on in switches { after[name] = is_on or coming.has(name) }
  after
}
