// Decides when to dim and when to restore. It's given the time, and uses no ports.
import ./board { Board, went_off }
import ./config { Config, Service }
import ./health { Verdict }
import ./observations { Observations }
import ./policy_rules {
  all_lean_on, awaits_replica, has_earned_failure, has_earned_pass, has_lost_replica, is_doing_harm,
  is_due, is_first_due, is_in_doubt, is_measured_healthy, is_measured_struggling, is_relief,
  still_gives_counts, waits_longer,
}
import ./relief { Relief }

// Does the most urgent thing that's due, and returns false if there's none.
pub fn step(edit board: Board, seen: Observations, setup: Config, now: MonotonicTime) -> Bool {
  proved require seen.has_noted(board)
  claim identical(board.features, (old board).features)
  claim every name: Text {
    if (old board).is_protected(name) { board.is_on(name) == (old board).is_on(name) }
  }

  // A feature only comes back as the one trial, when that's due, and before any less valuable one.
  claim every name: Text {
    if board.is_on(name) and not (old board).is_on(name) {
      (old board).trial is none
        and board.trial == name
        and is_first_due(old board, name, seen, setup, now)
    }
  }

  // A trial that's due is only put off by a more urgent step.
  claim if not result {
    identical(board, old board) and every name: Text { not is_due(board, name, seen, setup, now) }
  }

  // Apart from a trial, features are only lost for the relief of one service, which has struggled
  // since its last switch settled. That service is then disturbed by the next `note_switches`,
  // which has to come before another step.
  claim every name: Text {
    if went_off(old board, board, name) and (old board).trial != name {
      any service in setup.services {
        is_measured_struggling(seen, service.name, setup.settle)
          and is_relief(old board, board, service.name)
          and seen.has_switch_to_note(board, service.name)
      }
    }
  }

  // A trial never goes on while a service that it leans on is struggling, or has lost a replica
  // during it, and its wait gets longer.
  claim if (old board).trial is some(tried) and is_doing_harm(old board, tried, seen, setup) {
    not board.is_on(tried) and waits_longer(old board, board, tried, setup)
  }

  // A trial passes when it has earned that, and never before.
  claim if (old board).trial is some(tried) {
    (board.is_on(tried) and board.trial != tried)
      == has_earned_pass(old board, tried, seen, setup, now)
  }

  // It never passes while a replica that was measured during it has stopped giving counts.
  claim if (old board).trial is some(tried) and board.is_on(tried) and board.trial != tried {
    every service in setup.services {
      if board.leans_on(tried, service.name) { still_gives_counts(seen, service.name) }
    }
  }

  // Its feature only goes off by a failure, which lengthens its wait, or along with a need.
  claim if (old board).trial is some(tried) and not board.is_on(tried) {
    (has_earned_failure(old board, tried, seen, setup, now)
        and waits_longer(old board, board, tried, setup))
      or any service in setup.services {
        is_measured_struggling(seen, service.name, setup.settle)
          and is_relief(old board, board, service.name)
      }
  }

  // Nothing but a pass shortens a feature's wait, and nothing but a failure lengthens it.
  claim every name, _ in (old board).features {
    (was, wait) = ((old board).wait(name, setup.first_wait), board.wait(name, setup.first_wait))
    wait == was
      or ((old board).trial == name
        and if wait < was {
          has_earned_pass(old board, name, seen, setup, now)
        } else {
          has_earned_failure(old board, name, seen, setup, now)
        })
  }

  if judge_trial(board, seen, setup, now) is some(outcome) {
    match outcome {
      :passed(reason) => board.pass_trial(reason)
      :failed(reason) => board.fail_trial(setup.first_wait, reason)
    }
  } else if plan_dimming(board, seen, setup) is some(dimming) {
    board.dim(dimming.names, dimming.reason) catch e { panic("relief broke a rule: {e}") }
    prove every service in setup.services {
      if not dimming.names.is_empty() and all_lean_on(old board, dimming.names, service.name) {
        is_relief(old board, board, service.name) and seen.has_switch_to_note(board, service.name)
      }
    } by {
      prove went_off(old board, board, dimming.names[0])
      prove seen.switches.get(dimming.names[0]) is some(was)
        and was.is_on
        and was.loads.has(service.name)
    }
  } else if next_trial(board, seen, setup, now) is some(name) {
    wait = board.wait(name, setup.first_wait)
    reason =
      "on trial for {setup.trial}, after a wait of {wait}, since none of its services is struggling"
    board.start_trial(name, reason) catch e { panic("next_trial broke a rule: {e}") }
  } else {
    return false
  }

  true
}

type Outcome = passed(Text) | failed(Text)

// A trial fails at the first sign of a struggle. It passes only on a healthy reading of its effect.
fn judge_trial(board: Board, seen: Observations, setup: Config, now: MonotonicTime) -> Outcome? {
  proved require seen.has_noted(board)
  claim if board.trial is none { result is none }
  claim if board.trial is some(tried) {
    (result is some(:passed(_))) == has_earned_pass(board, tried, seen, setup, now)
      and if result is some(:failed(_)) { has_earned_failure(board, tried, seen, setup, now) }
  }

  claim if board.trial is some(tried) and is_doing_harm(board, tried, seen, setup) {
    result is some(:failed(_))
  }

  tried = try board.trial
  services = setup.services.filter(service => board.features[tried].loads.has(service.name))
  for service in services {
    if seen.readings.get(service.name) is some(reading) and reading.verdict.is_struggling() {
      return :failed("its trial failed, since {describe(reading.verdict, service, seen)}")
    }
  }

  if lost_replica(board, tried, seen, setup) is some(loss) {
    return :failed("its trial failed, since {loss}")
  }

  if not seen.has_stood(tried, setup.trial, now) { return none }

  // The table may be an earlier run's, if a pin is holding up the new one.
  for name, _ in board.features[tried].loads {
    if not setup.services.any(service => service.name == name) {
      return :failed("its trial failed, since {name} isn't in dimmer.json")
    }
  }

  var reason = "it passed its trial"
  for at, service in services {
    invariant every done in services[..at] { is_measured_healthy(seen, done.name, setup.settle) }

    verdict = (try seen.settled_reading(service.name, setup.settle)).verdict
    if verdict is not :healthy(_) {
      return :failed("its trial failed, since {describe(verdict, service, seen)}")
    }

    reason.add("; {describe(verdict, service, seen)}")
  }

  if has_pending_replica(board, tried, seen, setup) { return none }

  prove every name, _ in board.features[tried].loads {
    is_measured_healthy(seen, name, setup.settle)
  }

  prove seen.switches.get(tried) is some(sighting)
    and every name, _ in board.features[tried].loads {
      observations.is_disturbed_since(seen.disturbed, name, sighting.since)
    }

  :passed(reason)
}

// A feature may knock over one replica while the rest look fine. Returns what there is to tell.
fn lost_replica(board: Board, tried: Str, seen: Observations, setup: Config) -> Text? {
  claim (result is not none) == has_lost_replica(board, tried, seen, setup)

  feature = try board.features.get(tried)
  for service in setup.services {
    if not feature.loads.has(service.name) { continue }

    replicas = seen.replicas_of(service.name)
    for replica in replicas {
      if seen.watched.has(replica.id) and replica.outage(service) is some(outage) {
        left = health.census(service, replicas)
        return "{replica.id.label()} {outage}, leaving {service.name} with {left}"
      }
    }
  }

  none
}

// A watched replica that's pending may have stopped giving counts.
fn has_pending_replica(board: Board, tried: Str, seen: Observations, setup: Config) -> Bool {
  claim result == awaits_replica(board, tried, seen, setup)

  board.features.get(tried) is some(feature) and setup.services.any(service => {
    feature.loads.has(service.name)
      and seen.replicas_of(service.name)
        .any(replica => seen.watched.has(replica.id) and replica.is_pending())
  })
}

fn describe(verdict: Verdict, service: Service, seen: Observations) -> Text {
  verdict.describe(service, seen.replicas_of(service.name))
}

data Dimming { names: List<Text>, reason: Text }

fn plan_dimming(board: Board, seen: Observations, setup: Config) -> Dimming? {
  claim if result is some(dimming) {
    any service in setup.services {
      is_measured_struggling(seen, service.name, setup.settle)
        and all_lean_on(board, dimming.names, service.name)
    }
  }

  for service in setup.services {
    reading = seen.settled_reading(service.name, setup.settle) else continue
    if not reading.verdict.is_struggling() { continue }

    chosen = relief.choose(board, service.name, service.relief_percent) else continue
    reason = "{describe(reading.verdict, service, seen)}; {justify(chosen, service)}"
    return Dimming { names: chosen.names, reason }
  }

  none
}

fn justify(chosen: Relief, service: Service) -> Text {
  effect = "a load of {chosen.load} out of {chosen.load_before} goes, for a value of {chosen.value}"
  if chosen.load * 100 < chosen.load_before * service.relief_percent {
    return "{effect}, and nothing else may go"
  }

  way = if chosen.is_cheapest { "the cheapest way" } else { "the cheapest way found" }
  "{effect}, {way} to shed {service.relief_percent}%"
}

// Returns the most valuable feature that's ready.
fn next_trial(board: Board, seen: Observations, setup: Config, now: MonotonicTime) -> Text? {
  proved require seen.has_noted(board)
  claim if result is some(name) {
    board.can_try(name) and is_first_due(board, name, seen, setup, now)
  } else {
    every name: Text { not is_due(board, name, seen, setup, now) }
  }

  in_doubt = services_in_doubt(seen, setup)
  ready = board.features.keys()
    .filter(name => board.can_try(name) and is_ready(board, name, seen, in_doubt, setup, now))
  copy ready.min_by(name => (-Int(board.features[name].value), name[..]))
}

// A service can look healthy just because its slow replica has missed a poll.
fn services_in_doubt(seen: Observations, setup: Config) -> List<Text> {
  claim every name: Text { result.has(name) == is_in_doubt(name, seen, setup) }

  setup.services
    .filter(service => health.may_be_slow(service, seen.replicas_of(service.name)))
    .map(service => service.name)
}

// A service with no histogram may only be unused, and then it takes a trial to measure it.
fn is_ready(
  board: Board,
  name: Str,
  seen: Observations,
  in_doubt: [Text],
  setup: Config,
  now: MonotonicTime,
) -> Bool {
  board.features.get(name) is some(feature)
    and seen.has_stood(name, board.wait(name, setup.first_wait), now)
    and feature.loads.all((service, _) => {
      seen.settled_reading(service, setup.settle) is some(reading)
        and reading.verdict is :healthy(_) | :absent
        and not in_doubt.has(service)
    })
}
