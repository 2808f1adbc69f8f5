// Decides when to dim and when to restore. It's given the time, and uses no ports.
import ./board { Board, went_off }
import ./config { Config, Service }
import ./health
import ./observations { Observations }
import ./policy_rules {
  all_lean_on, has_earned_failure, has_earned_pass, is_doing_harm, is_due, is_first_due,
  is_in_doubt, is_measured_struggling, is_relief, still_gives_counts, waits_longer,
}
import ./relief { Relief }
import ./trial

// Does the most urgent thing that's due, and returns false if there's none.
pub fn step(edit board: Board, seen: Observations, setup: Config, now: MonotonicTime) -> Bool {
  proved require seen.has_noted(board)
  claim identical(board.features, (old board).features)
  claim every name: Text {
    if (old board).is_protected(name) { board.is_on(name) == (old board).is_on(name) }
  }

  // A feature only comes back as the one trial, when that's due, and before any less valuable one.
  claim every name: Text {
    if board.is_on(name) and not (old board).is_on(name) {
      (old board).trial is none
        and board.trial == name
        and is_first_due(old board, name, seen, setup, now)
    }
  }

  // A trial that's due is only put off by a more urgent step.
  claim if not result {
    identical(board, old board) and every name: Text { not is_due(board, name, seen, setup, now) }
  }

  // Apart from a trial, features are only lost for the relief of one service, which has struggled
  // since its last switch settled. That service is then disturbed by the next `note_switches`,
  // which has to come before another step.
  claim every name: Text {
    if went_off(old board, board, name) and (old board).trial != name {
      any service in setup.services {
        is_measured_struggling(seen, service.name, setup.settle)
          and is_relief(old board, board, service.name)
          and seen.has_switch_to_note(board, service.name)
      }
    }
  }

  // A trial never goes on while a service that it leans on is struggling, or has lost a replica
  // during it, and its wait gets longer.
  claim if (old board).trial is some(tried) and is_doing_harm(old board, tried, seen, setup) {
    not board.is_on(tried) and waits_longer(old board, board, tried, setup)
  }

  // A trial passes when it has earned that, and never before.
  claim if (old board).trial is some(tried) {
    (board.is_on(tried) and board.trial != tried)
      == has_earned_pass(old board, tried, seen, setup, now)
  }

  // It never passes while a replica that was measured during it has stopped giving counts.
  claim if (old board).trial is some(tried) and board.is_on(tried) and board.trial != tried {
    every service in setup.services {
      if board.leans_on(tried, service.name) { still_gives_counts(seen, service.name) }
    }
  }

  // Its feature only goes off by a failure, which lengthens its wait, or along with a need.
  claim if (old board).trial is some(tried) and not board.is_on(tried) {
    (has_earned_failure(old board, tried, seen, setup, now)
        and waits_longer(old board, board, tried, setup))
      or any service in setup.services {
        is_measured_struggling(seen, service.name, setup.settle)
          and is_relief(old board, board, service.name)
      }
  }

  // Nothing but a pass shortens a feature's wait, and nothing but a failure lengthens it.
  claim every name, _ in (old board).features {
    (was, wait) = ((old board).wait(name, setup.first_wait), board.wait(name, setup.first_wait))
    wait == was
      or ((old board).trial == name
        and if wait < was {
          has_earned_pass(old board, name, seen, setup, now)
        } else {
          has_earned_failure(old board, name, seen, setup, now)
        })
  }

  if trial.judge(board, seen, setup, now) is some(outcome) {
    match outcome {
      :passed(services) => board.pass_trial(trial.pass_reason(services, seen))
      :failed(failure) => board.fail_trial(setup.first_wait, failure.reason(seen))
    }
  } else if plan_dimming(board, seen, setup) is some(dimming) {
    board.dim(dimming.names, dimming.reason) catch e { panic("relief broke a rule: {e}") }
    prove every service in setup.services {
      if not dimming.names.is_empty() and all_lean_on(old board, dimming.names, service.name) {
        is_relief(old board, board, service.name) and seen.has_switch_to_note(board, service.name)
      }
    } by {
      prove went_off(old board, board, dimming.names[0])
      prove seen.switches.get(dimming.names[0]) is some(was)
        and was.is_on
        and was.loads.has(service.name)
    }
  } else if next_trial(board, seen, setup, now) is some(name) {
    wait = board.wait(name, setup.first_wait)
    reason =
      "on trial for {setup.trial}, after a wait of {wait}, since none of its services is struggling"
    board.start_trial(name, reason) catch e { panic("next_trial broke a rule: {e}") }
  } else {
    return false
  }

  true
}

data Dimming { names: List<Text>, reason: Text }

fn plan_dimming(board: Board, seen: Observations, setup: Config) -> Dimming? {
  claim if result is some(dimming) {
    any service in setup.services {
      is_measured_struggling(seen, service.name, setup.settle)
        and all_lean_on(board, dimming.names, service.name)
    }
  }

  for service in setup.services {
    reading = seen.settled_reading(service.name, setup.settle) else continue
    if not reading.verdict.is_struggling() { continue }

    chosen = relief.choose(board, service.name, service.relief_percent) else continue
    reason = "{seen.describe(reading.verdict, service)}; {justify(chosen, service)}"
    return Dimming { names: chosen.names, reason }
  }

  none
}

fn justify(chosen: Relief, service: Service) -> Text {
  effect = "a load of {chosen.load} out of {chosen.load_before} goes, for a value of {chosen.value}"
  if chosen.load * 100 < chosen.load_before * service.relief_percent {
    return "{effect}, and nothing else may go"
  }

  way = if chosen.is_cheapest { "the cheapest way" } else { "the cheapest way found" }
  "{effect}, {way} to shed {service.relief_percent}%"
}

// Returns the most valuable feature that's ready.
fn next_trial(board: Board, seen: Observations, setup: Config, now: MonotonicTime) -> Text? {
  proved require seen.has_noted(board)
  claim if result is some(name) {
    board.can_try(name) and is_first_due(board, name, seen, setup, now)
  } else {
    every name: Text { not is_due(board, name, seen, setup, now) }
  }

  in_doubt = services_in_doubt(seen, setup)
  ready = board.features.keys()
    .filter(name => board.can_try(name) and is_ready(board, name, seen, in_doubt, setup, now))
  copy ready.min_by(name => (-Int(board.features[name].value), name[..]))
}

// A service can look healthy just because its slow replica has missed a poll.
fn services_in_doubt(seen: Observations, setup: Config) -> List<Text> {
  claim every name: Text { result.has(name) == is_in_doubt(name, seen, setup) }

  setup.services
    .filter(service => health.may_be_slow(service, seen.replicas_of(service.name)))
    .map(service => service.name)
}

// A service with no histogram may only be unused, and then it takes a trial to measure it.
fn is_ready(
  board: Board,
  name: Str,
  seen: Observations,
  in_doubt: [Text],
  setup: Config,
  now: MonotonicTime,
) -> Bool {
  board.features.get(name) is some(feature)
    and seen.has_stood(name, board.wait(name, setup.first_wait), now)
    and feature.loads.all((service, _) => {
      seen.settled_reading(service, setup.settle) is some(reading)
        and reading.verdict is :healthy(_) | :absent
        and not in_doubt.has(service)
    })
}
