// Decides when to dim and when to restore. It's given the time, and uses no ports.
import ./board { Board }
import ./config { Config, Service }
import ./observations { Observations }
import ./relief { Relief }

// Does the most urgent thing that's due, and returns false if there's none.
pub fn step(edit board: Board, seen: Observations, setup: Config, now: MonotonicTime) -> Bool {
  proved require seen.has_noted(board)
  claim every name: Text {
    if (old board).is_protected(name) { board.is_on(name) == (old board).is_on(name) }
  }

  // Nothing comes back before its wait is over, or while a service that it leans on is struggling.
  claim every name, feature in (old board).features {
    if board.is_on(name) and not (old board).is_on(name) {
      seen.switches.get(name) is some(sighting)
        and now - sighting.since >= (old board).wait(name, setup.first_wait)
        and every service, _ in feature.loads {
          seen.readings.get(service) is some(reading) and reading.verdict is :healthy(_) | :absent
        }
    }
  }

  // Apart from a trial, nothing is lost unless a service has struggled since its last switch
  // settled.
  claim every name: Text {
    if (old board).is_on(name) and not board.is_on(name) and (old board).trial != name {
      any service in setup.services { is_measured_struggling(seen, service.name, setup.settle) }
    }
  }

  // A trial never goes on while a service that it leans on is struggling, and its wait gets longer.
  claim if (old board).trial is some(tried)
      and is_leaning_on_struggle(old board, tried, seen, setup) {
    was = (old board).wait(tried, setup.first_wait)
    not board.is_on(tried) and (board.wait(tried, setup.first_wait) > was or was > 24h * 365_000)
  }

  if judge_trial(board, seen, setup, now) is some(outcome) {
    match outcome {
      :passed(reason) => board.pass_trial(reason)
      :failed(reason) => board.fail_trial(setup.first_wait, reason)
    }
  } else if plan_dimming(board, seen, setup) is some(dimming) {
    board.dim(dimming.names, dimming.reason) catch e { panic("relief broke a rule: {e}") }
  } else if next_trial(board, seen, setup, now) is some(name) {
    wait = board.wait(name, setup.first_wait)
    reason =
      "on trial for {setup.trial}, after a wait of {wait}, since none of its services is struggling"
    board.start_trial(name, reason) catch e { panic("next_trial broke a rule: {e}") }
  } else {
    return false
  }

  true
}

spec fn is_measured_struggling(seen: Observations, service: Str, settle: Duration) -> Bool {
  seen.readings.get(service) is some(reading)
    and reading.verdict is :slow(_) | :silent(_)
    and if seen.disturbed.get(service) is some(at) { reading.since - at >= settle }
}

spec fn is_leaning_on_struggle(board: Board, name: Str, seen: Observations, setup: Config) -> Bool {
  board.features.get(name) is some(feature) and any service in setup.services {
    feature.loads.has(service.name)
      and seen.readings.get(service.name) is some(reading)
      and reading.verdict is :slow(_) | :silent(_)
  }
}

type Outcome = passed(Text) | failed(Text)

// A trial fails at the first sign of a struggle. It passes only on a healthy reading of its effect.
fn judge_trial(board: Board, seen: Observations, setup: Config, now: MonotonicTime) -> Outcome? {
  claim if board.trial is none { result is none }
  claim if board.trial is some(tried) and is_leaning_on_struggle(board, tried, seen, setup) {
    result is some(:failed(_))
  }

  tried = try board.trial
  services = setup.services.filter(service => board.features[tried].loads.has(service.name))
  for service in services {
    if seen.readings.get(service.name) is some(reading) and reading.verdict.is_struggling() {
      return :failed("its trial failed, since {reading.verdict.describe(service)}")
    }
  }

  if not seen.has_stood(tried, setup.trial, now) { return none }

  var reason = "it passed its trial"
  for service in services {
    verdict = (try seen.settled_reading(service.name, setup.settle)).verdict
    if verdict is not :healthy(_) {
      return :failed("its trial failed, since {verdict.describe(service)}")
    }

    reason.add("; {verdict.describe(service)}")
  }

  :passed(reason)
}

data Dimming { names: List<Text>, reason: Text }

fn plan_dimming(board: Board, seen: Observations, setup: Config) -> Dimming? {
  claim if result is not none {
    any service in setup.services { is_measured_struggling(seen, service.name, setup.settle) }
  }

  for service in setup.services {
    reading = seen.settled_reading(service.name, setup.settle) else continue
    if not reading.verdict.is_struggling() { continue }

    chosen = relief.choose(board, service.name, service.relief_percent) else continue
    reason = "{reading.verdict.describe(service)}; {justify(chosen, service)}"
    return Dimming { names: chosen.names, reason }
  }

  none
}

fn justify(chosen: Relief, service: Service) -> Text {
  effect = "a load of {chosen.load} out of {chosen.load_before} goes, for a value of {chosen.value}"
  if chosen.load * 100 < chosen.load_before * service.relief_percent {
    return "{effect}, and nothing else may go"
  }

  way = if chosen.is_cheapest { "the cheapest way" } else { "the cheapest way found" }
  "{effect}, {way} to shed {service.relief_percent}%"
}

// Returns the most valuable feature that's ready.
fn next_trial(board: Board, seen: Observations, setup: Config, now: MonotonicTime) -> Text? {
  claim if result is some(name) {
    board.can_try(name) and is_ready(board, name, seen, setup, now)
  }

  ready = board.features.keys()
    .filter(name => board.can_try(name) and is_ready(board, name, seen, setup, now))
  copy ready.min_by(name => (-Int(board.features[name].value), name[..]))
}

// A service with no histogram may only be unused, and then it takes a trial to measure it.
fn is_ready(
  board: Board,
  name: Str,
  seen: Observations,
  setup: Config,
  now: MonotonicTime,
) -> Bool {
  board.features.get(name) is some(feature)
    and seen.has_stood(name, board.wait(name, setup.first_wait), now)
    and feature.loads.all((service, _) => {
      seen.settled_reading(service, setup.settle) is some(reading)
        and reading.verdict is :healthy(_) | :absent
    })
}
