// How a person pins a switch, and how a pin ends.
part of board

// Sets a switch for a person. Pinning a feature off takes all that needs it off too, but pinning
// one on restores nothing else.
pub fn Board.pin(edit self, name: Str, is_on: Bool, reason: Str, deadline: Moment? = none) {
  claim if succeeds { @pinned.has(name) and @is_on(name) == is_on }
  claim if fails { identical(self, old self) }

  // The new pin has its own time or none. It will take the feature off again just if it has a time,
  // and spares it a trial or renews a pin that did.
  claim if succeeds {
    @deadlines.get(name) == deadline
      and @untried.has(name)
        == (is_on
          and deadline is not none
          and (not (old self).is_on(name) or old @trial == name or (old @untried).has(name)))
  }

  claim every other: Text {
    other == name
      or (@deadlines.get(other) == (old @deadlines).get(other)
        and @untried.has(other) == ((old @untried).has(other) and @is_on(other)))
  }

  claim every other in old @pinned {
    @pinned.has(other) and (other == name or @is_on(other) == (old self).is_on(other))
  }

  // No other feature is pinned, or comes on.
  claim every other in @pinned { other == name or (old @pinned).has(other) }
  claim every other: Text {
    if other != name and @is_on(other) { (old self).is_on(other) }
  }

  // No other goes off, unless it loses a need.
  claim every other: Text {
    if other != name and went_off(old self, self, other) { lost_a_need(old self, self, other) }
  }

  // Another feature's trial goes on, unless that feature goes off.
  claim if old @trial is some(tried) and tried != name and @is_on(tried) { @trial == tried }

  feature = @features.get(name) else fail Problem { message: "there's no feature named {name}" }
  if feature.is_required {
    fail Problem { message: "{name} is required, so it's always on" }
  }

  is_untried = is_on and deadline is not none and @owes_trial_or_is_untried(name)
  if is_on {
    for need in feature.needs {
      if not @is_on(need) or @trial == need {
        fail Problem { message: "{name} needs {need}, which is off or on trial, so pin that first" }
      }
    }

    if not @is_on(name) { @entries.push(Entry { subject: name, event: :on, reason }) }
    @switches[name] = true
    if @trial == name { @trial = none }
  } else {
    // `dim` refuses a pinned feature, so any old pin has to go first. That's done on a copy, since
    // `dim` may still refuse, and the old pin then has to stay.
    var released = copy self
    released.pinned.swap_remove(name)
    released.deadlines.swap_remove(name)
    released.dim([name], reason)
    self = released
  }

  @pinned.add(name)
  if deadline is some(end) { @deadlines[name] = end } else { @deadlines.swap_remove(name) }
  if is_untried { @untried.add(name) } else { @untried.swap_remove(name) }
  @entries.push(Entry { subject: name, event: :pinned, reason })
}

// Hands a switch back to the dimmer as it stands.
pub fn Board.unpin(edit self, name: Str, reason: Str) {
  claim identical(@switches, old @switches)
  claim every other: Text {
    @pinned.has(other) == (other != name and (old @pinned).has(other))
  }

  claim if succeeds {
    every other: Text {
      @untried.has(other) == (other != name and (old @untried).has(other))
    }
  }

  if not @pinned.has(name) { fail Problem { message: "{name} isn't pinned" } }
  @pinned.swap_remove(name)
  @deadlines.swap_remove(name)
  @untried.swap_remove(name)
  @entries.push(Entry { subject: name, event: :unpinned, reason })
}

// Lifts each pin that has run out, and switches off again the untried features that no pin holds on
// any longer. Returns false if there was nothing to do.
pub fn Board.end_pins(edit self, now: Moment) -> Bool {
  claim if not result { identical(self, old self) }

  // A pin is lifted just when it has a time and that's up, and the journal says so.
  claim every name in old @pinned {
    @pinned.has(name) == not has_run_out(old self, name, now)
      and (@pinned.has(name) or is_unpinning(added(old @entries, @entries), name))
  }

  // Nothing goes off but an untried feature that has no pin now, and what loses a need.
  claim every name: Text {
    if went_off(old self, self, name) {
      ((old @untried).has(name) and not @pinned.has(name)) or lost_a_need(old self, self, name)
    }
  }

  // Such a feature does go, unless that would take off one that's required or pinned.
  claim every name in old @untried {
    if @is_on(name) { is_held_on(self, name) }
  }

  // One that's left on still has to go later, unless a table requires it or needs it for that.
  claim every name in old @untried {
    if @is_on(name) and not @untried.has(name) {
      not @pinned.has(name) and (is_essential(@features, name) or @soon_required.has(name))
    }
  }

  // All are lifted first, so that a pin that's over holds nothing on.
  lifted = @lift_pins(now)
  loose = @untried.keys().filter(name => not @pinned.has(name))
  if loose.is_empty() { return not lifted.is_empty() }

  essential = essentials(@features).union(@soon_required)
  held = @held_on()
  excused = loose.filter(name => essential.has(name))
  going = loose.filter(name => not held.has(name))
  if lifted.is_empty() and excused.is_empty() and going.is_empty() { return false }

  // One that has to wait for another pin is told of once, as its own is lifted.
  kept = loose.filter(name => essential.has(name) or (held.has(name) and lifted.has(name)))
  @entries.append(kept.map(name => {
    Entry { subject: name, event: :kept, reason: reasons.untried_kept(essential.has(name)) }
  }))

  spec before = self
  @untried = @untried.difference(Set.of(excused))
  @dim(going, reasons.untried_off) catch e { panic("nothing that has to stay on needs these: {e}") }

  prove every name in loose {
    if @is_on(name) { held.has(name) }
  }

  prove every name: Text {
    if before.is_on(name) and before.is_protected(name) { @is_on(name) and @is_protected(name) }
  }

  prove every names: Set<Text> {
    if spares_protected(self, names) { spares_protected(before, names) }
  }

  prove every name in held { is_held_on(self, name) }
  prove every name in old @untried {
    if @is_on(name) and not @untried.has(name) { excused.has(name) }
  }

  prove every name in excused {
    not @pinned.has(name) and (is_essential(@features, name) or @soon_required.has(name))
  }

  true
}

// Hands back each switch whose pin has run out, as it stands, and returns their names.
fn Board.lift_pins(edit self, now: Moment) -> Set<Text> {
  claim if result.is_empty() { identical(self, old self) }
  claim identical(@switches, old @switches) and identical(@untried, old @untried)
  claim every name in old @pinned {
    @pinned.has(name) == not has_run_out(old self, name, now)
      and (@pinned.has(name) or is_unpinning(added(old @entries, @entries), name))
  }

  due = @deadlines.keys().filter(name => @deadlines[name] <= now)
  if due.is_empty() { return Set() }

  lifted = Set.of(due)
  @pinned = @pinned.difference(lifted)
  @deadlines.retain((name, _) => not lifted.has(name))
  @entries.append(due.map(name => {
    Entry { subject: name, event: :unpinned, reason: reasons.pin_ran_out }
  }))

  lifted
}

// Returns the features that the dimmer has to leave on, and all that they need.
fn Board.held_on(self) -> Set<Text> {
  claim every name in result { is_held_on(self, name) }

  protected = @features.keys().filter(name => @is_on(name) and @is_protected(name))
  with_needs(@features, protected)
}

spec fn has_run_out(board: Board, name: Str, now: Moment) -> Bool {
  board.deadlines.get(name) is some(deadline) and now >= deadline
}

// Whether there's no way to switch the feature off, with all that needs it, that spares what's
// protected.
spec fn is_held_on(board: Board, name: Str) -> Bool {
  every going: Set<Text> {
    if has_dependents(board.features, going) and spares_protected(board, going) {
      not going.has(name)
    }
  }
}

spec fn spares_protected(board: Board, going: Set<Text>) -> Bool {
  every name in going { not (board.is_on(name) and board.is_protected(name)) }
}
