// The switches, and every way that they can change. This module keeps the rules, whatever its
// callers ask for. It reads no clock, and knows nothing of the services' health.
//
// This file has the rules, dimming and trials. Its parts have the pins and the edits.
import json { Json }
import time
import ./entries { Entry, added, explain, is_explained, is_true, is_unpinning }
import ./features { Features }
import ./needs {
  essentials, has_dependents, is_essential, is_needed_by, with_dependents, with_needs,
}
import ./problem { Problem }
import ./reasons

part board/pins, board/edits

pub type Board {
  pub readonly switches: Map<Text, Bool> = Map(),  // Checkout reads this one.
  pub readonly pinned: Set<Text> = Set(),
  pub readonly deadlines: Map<Text, Moment> = Map(),  // When each pin that has a time runs out.
  // The features that a timed pin brought on in place of a trial, and that go off again after it.
  pub readonly untried: Set<Text> = Set(),
  pub readonly trial: Text? = none,
  // The waits that failed trials have lengthened.
  pub readonly waits: Map<Text, time.Seconds> = Map(),
  pub readonly features: Features = Map(),
  // The features that left the table while they were off, on trial or untried.
  pub readonly away: Set<Text> = Set(),
  // What a table that's waiting for a pin requires, or needs for that.
  pub readonly soon_required: Set<Text> = Set(),
  // What has happened since the journal last took the entries.
  pub readonly entries: List<Entry> = [],
}
  claim every name, _ in @switches { @features.has(name) }
  claim every name, _ in @features { @switches.has(name) }
  claim every name in @away { not @switches.has(name) }
  claim every name, _ in @deadlines { @pinned.has(name) }
  claim every name in @untried { @switches.get(name) == true and @trial != name }

  claim every _, feature in @features {
    every need in feature.needs { @features.has(need) }
  }

  // A required feature is always on.
  claim every name, feature in @features {
    if feature.is_required { @switches.get(name) == true }
  }

  // A feature is never on while one that it needs is off.
  claim every name, feature in @features {
    if @switches.get(name) == true {
      every need in feature.needs { @switches.get(need) == true }
    }
  }

  // The feature on trial is on, and nothing stands in the way of switching it off again.
  claim if @trial is some(tried) {
    @switches.get(tried) == true and not @pinned.has(tried) and every name, feature in @features {
      if name == tried { not feature.is_required }
        and if @switches.get(name) == true { not feature.needs.has(tried) }
    }
  }

  claim if @trial is some(tried) { not @soon_required.has(tried) }

  // Only a person makes a pin, changes its time or moves a pinned switch.
  claim every method except [pin] {
    every name in @pinned {
      (old @pinned).has(name)
        and @deadlines.get(name) == (old @deadlines).get(name)
        and @switches.get(name) == (old @switches).get(name)
    }
  }

  // A pin lasts until a person takes it out, or it runs out.
  claim every method except [unpin, end_pins, lift_pins] {
    every name in old @pinned { @pinned.has(name) }
  }

  // Only a pin makes a feature untried.
  claim every method except [pin] {
    every name in @untried { (old @untried).has(name) }
  }

  // It stays so for as long as it's on, unless a person or the end of its pin says otherwise.
  claim every method except [pin, unpin, end_pins] {
    every name in old @untried { @untried.has(name) == @is_on(name) }
  }

  // Only an edit changes what's required, or what a feature needs.
  claim every method except [adopt, require_meanwhile] {
    identical(@features, old @features) and identical(@soon_required, old @soon_required)
  }

  // Only an edit changes which features are away.
  claim every method except [adopt] { identical(@away, old @away) }

  // What a waiting table requires never goes off.
  claim every method {
    every name in @soon_required {
      if (old @switches).get(name) == true { @switches.get(name) == true }
    }
  }

  // The dimmer only restores a feature as the one trial. `adopt` and `pin` say what they restore.
  claim every method except [adopt, require_meanwhile, pin] {
    every name: Text {
      if @switches.get(name) == true and (old @switches).get(name) != true {
        old @trial is none and @trial == name
      }
    }
  }

  // Nothing else begins a trial, or hands one on to another feature.
  claim every method except [start_trial] { @trial is none or @trial == old @trial }

  // A trial stays the one trial until it passes or its feature goes off. `adopt` and `pin` each
  // have one more way to end it.
  claim every method except [adopt, require_meanwhile, pin, pass_trial] {
    if old @trial is some(tried) and @switches.get(tried) == true { @trial == tried }
  }

  // A feature's wait stays as it is until a trial is judged, even if it leaves the table.
  claim every method except [pass_trial, fail_trial] { identical(@waits, old @waits) }

  // And then only the wait of the feature on trial changes.
  claim every method {
    every name: Text {
      old @trial == name or @waits.get(name) == (old @waits).get(name)
    }
  }

  // Whenever a switch is set, changed or removed, there's a new entry that says so.
  claim every method except [take_entries] {
    every name: Text {
      @switches.get(name) == (old @switches).get(name)
        or is_explained(added(old @entries, @entries), name, @switches.get(name))
    }
  }

  // No entry tells of a switch that didn't happen.
  claim every method except [take_entries] {
    every entry in added(old @entries, @entries) { is_true(entry, old @switches, @switches) }
  }

  // No trial ends without an entry.
  claim every method except [take_entries] {
    if old @trial is some(tried) and @trial != tried {
      any entry in added(old @entries, @entries) { entry.subject == tried }
    }
  }

  // No entry is dropped or moved before the journal takes it.
  claim every method except [take_entries] { (old @entries).is_prefix_of(@entries) }

pub Board is Json { skip entries }

// Whether a failed trial has lengthened the wait. A Duration stops growing at its largest value,
// so this excuses a wait that's already longer than any that could matter.
pub spec fn is_lengthened(was: Duration, wait: Duration) -> Bool {
  thousand_years = 24h * 365_000
  wait > was or was > thousand_years
}

pub spec fn went_off(before: Board, after: Board, name: Str) -> Bool {
  before.is_on(name) and not after.is_on(name)
}

pub spec fn lost_a_need(before: Board, after: Board, name: Str) -> Bool {
  before.features.get(name) is some(feature)
    and any need in feature.needs { went_off(before, after, need) }
}

pub fn Board.new() -> Board { Board {} }

pub fn Board.is_on(self, name: Str) -> Bool { @switches.get(name) == true }

pub spec fn Board.leans_on(self, name: Str, service: Str) -> Bool {
  @features.get(name) is some(feature) and feature.loads.has(service)
}

// Returns whether the dimmer has to leave this feature's switch alone.
pub fn Board.is_protected(self, name: Str) -> Bool {
  @pinned.has(name)
    or @soon_required.has(name)
    or (@features.get(name) is some(feature) and feature.is_required)
}

// Returns how long this feature has to stay off before a trial.
pub fn Board.wait(self, name: Str, first_wait: Duration) -> Duration {
  claim result >= first_wait
  claim if @waits.get(name) is some(lengthened) { result >= lengthened }
  claim result == first_wait or result == @waits.get(name)

  if @waits.get(name) is some(lengthened) and lengthened > first_wait {
    lengthened
  } else {
    first_wait
  }
}

pub fn Board.can_try(self, name: Str) -> Bool {
  feature = @features.get(name) else return false
  @trial is none
    and not @is_on(name)
    and not @is_protected(name)
    and feature.needs.all(need => @is_on(need))
}

pub fn Board.take_entries(edit self) -> List<Entry> {
  claim result == old @entries and identical(@switches, old @switches)

  replace(edit @entries, [])
}

// Returns the entries that tell of this board's taking the place of another.
pub fn Board.explain_replacing(self, other: Board, reason: Str) -> List<Entry> {
  explain(other.switches, @switches, _ => reason) + @pins_lost_from(other).map(name => Entry {
    subject: name,
    event: if @pinned.has(name) { :pinned } else { :unpinned },
    reason: reasons.pin_lost(reason),
  })
}

// Returns the features whose pin on the other board isn't just the same on this one.
pub fn Board.pins_lost_from(self, other: Board) -> List<Text> {
  other.pinned.keys().filter(name => {
    not @pinned.has(name)
      or @is_on(name) != other.is_on(name)
      or @deadlines.get(name) != other.deadlines.get(name)
  })
}

// Switches these features off, along with all that needs them.
pub fn Board.dim(edit self, names: [Text], reason: Str) {
  claim every name: Text {
    if @is_on(name) { (old self).is_on(name) }
  }

  claim if succeeds {
    every name in names { not @is_on(name) }
  }

  // Nothing goes but these, and what loses a need.
  claim every name: Text {
    if went_off(old self, self, name) {
      not names.is_empty() and (names.has(name) or lost_a_need(old self, self, name))
    }
  }

  going = with_dependents(@features, names)
  for name in going {
    if @is_on(name) and @is_protected(name) {
      fail Problem { message: "{name} has to stay on, since it's required or pinned" }
    }
  }

  prove every name, feature in @features {
    if feature.is_required { not going.has(name) }
  }

  switches = switched_off(@switches, going)
  prove every name, feature in @features {
    if feature.is_required { switches.get(name) == true }
  }

  @entries.append(explain(@switches, switches, name => {
    if names.has(name) { reason } else { reasons.lacks_needs(@features[name].needs, switches) }
  }))

  @switches = switches
  @untried = @untried.difference(going)
  if @trial is some(tried) and going.has(tried) { @trial = none }
}

pub fn Board.start_trial(edit self, name: Str, reason: Str) {
  claim succeeds == (old self).can_try(name)
  claim if succeeds { @trial == name }

  if not @can_try(name) { fail Problem { message: "{name} can't be tried now" } }
  @switches[name] = true
  @trial = name
  @entries.push(Entry { subject: name, event: :on, reason })
}

pub fn Board.pass_trial(edit self, reason: Str) {
  require @trial is not none
  claim identical(@switches, old @switches)
  claim @trial is none and if old @trial is some(tried) { not @waits.has(tried) }

  tried = @trial.take() else panic("a trial is required")
  @waits.swap_remove(tried)
  @entries.push(Entry { subject: tried, event: :kept, reason })
}

// The wait doubles without a cap. It only gets long after trouble that has lasted about as long.
pub fn Board.fail_trial(edit self, first_wait: Duration, reason: Str) {
  require @trial is not none and first_wait > 0s
  claim if old @trial is some(tried) {
    not @is_on(tried)
      and is_lengthened((old self).wait(tried, first_wait), @wait(tried, first_wait))
  }

  claim if old @trial is some(tried) { @waits.get(tried) == (old self).wait(tried, first_wait) * 2 }

  tried = copy @trial else panic("a trial is required")
  wait = @wait(tried, first_wait) * 2
  @trial = none
  @switches[tried] = false
  @waits[tried] = wait
  @entries.push(Entry { subject: tried, event: :off, reason: reasons.with_new_wait(reason, wait) })
}

fn switched_off(switches: Map<Text, Bool>, going: Set<Text>) -> Map<Text, Bool> {
  claim every name: Text { result.has(name) == switches.has(name) }
  claim every name, is_on in switches { result.get(name) == (is_on and not going.has(name)) }

  var after = Map<Text, Bool>()
  for name, is_on in switches { after[name] = is_on and not going.has(name) }
  after
}
