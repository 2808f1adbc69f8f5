// Judges the feature on trial, and words the outcome.
import ./board { Board }
import ./config { Config, Service }
import ./health { Replica, Verdict }
import ./observations { Observations }
import ./policy_rules {
  awaits_replica, has_earned_failure, has_earned_pass, has_lost_replica, is_doing_harm,
  is_leaning_on_struggle, is_measured_healthy,
}

pub type Outcome = passed(leaned_on: List<Service>) | failed(Failure)

pub type Failure =
  | struggle(Service, Verdict)
  | lost_replica(Service, Replica, outage: Text)
  // These two only count once the trial's time is up.
  | unlisted_service(name: Text)
  | not_healthy(Service, Verdict)

// Returns none while the trial goes on, or if there's none. It fails at the first sign of harm, and
// passes only on a healthy reading of its effect.
pub fn judge(board: Board, seen: Observations, setup: Config, now: MonotonicTime) -> Outcome? {
  proved require seen.has_noted(board)
  claim if board.trial is none { result is none }
  claim if board.trial is some(tried) {
    (result is some(:passed(_))) == has_earned_pass(board, tried, seen, setup, now)
      and if result is some(:failed(_)) { has_earned_failure(board, tried, seen, setup, now) }
  }

  claim if board.trial is some(tried) and is_doing_harm(board, tried, seen, setup) {
    result is some(:failed(_))
  }

  tried = try board.trial
  if find_struggle(board, tried, seen, setup) is some(failure) { return :failed(failure) }
  if find_lost_replica(board, tried, seen, setup) is some(failure) { return :failed(failure) }
  if not seen.has_stood(tried, setup.trial, now) { return none }
  if find_unlisted_service(board, tried, setup) is some(failure) { return :failed(failure) }

  services = setup.services.filter(service => board.features[tried].loads.has(service.name))
  for at, service in services {
    invariant every done in services[..at] { is_measured_healthy(seen, done.name, setup.settle) }

    verdict = (try seen.settled_reading(service.name, setup.settle)).verdict
    if verdict is not :healthy(_) { return :failed(:not_healthy(service, verdict)) }
  }

  if has_pending_replica(board, tried, seen, setup) { return none }

  prove every name, _ in board.features[tried].loads {
    is_measured_healthy(seen, name, setup.settle)
  }

  prove seen.switches.get(tried) is some(sighting)
    and every name, _ in board.features[tried].loads {
      observations.is_disturbed_since(seen.disturbed, name, sighting.since)
    }

  :passed(services)
}

// Any reading of a struggle counts, whether or not it's settled.
fn find_struggle(board: Board, tried: Str, seen: Observations, setup: Config) -> Failure? {
  claim (result is not none) == is_leaning_on_struggle(board, tried, seen, setup)

  feature = try board.features.get(tried)
  for service in setup.services {
    if feature.loads.has(service.name)
        and seen.readings.get(service.name) is some(reading)
        and reading.verdict.is_struggling() {
      return :struggle(service, reading.verdict)
    }
  }

  none
}

// A feature may knock over one replica while the rest look fine.
fn find_lost_replica(board: Board, tried: Str, seen: Observations, setup: Config) -> Failure? {
  claim (result is not none) == has_lost_replica(board, tried, seen, setup)

  feature = try board.features.get(tried)
  for service in setup.services {
    if not feature.loads.has(service.name) { continue }

    for replica in seen.replicas_of(service.name) {
      if seen.watched.has(replica.id) and replica.outage(service) is some(outage) {
        return :lost_replica(service, replica, outage)
      }
    }
  }

  none
}

// The table may be an earlier run's, if a pin is holding up the new one.
fn find_unlisted_service(board: Board, tried: Str, setup: Config) -> Failure? {
  for name, _ in board.features[tried].loads {
    if not setup.services.any(service => service.name == name) { return :unlisted_service(name) }
  }

  none
}

// A watched replica that's pending may have stopped giving counts.
fn has_pending_replica(board: Board, tried: Str, seen: Observations, setup: Config) -> Bool {
  claim result == awaits_replica(board, tried, seen, setup)

  board.features.get(tried) is some(feature) and setup.services.any(service => {
    feature.loads.has(service.name)
      and seen.replicas_of(service.name)
        .any(replica => seen.watched.has(replica.id) and replica.is_pending())
  })
}

// ## The journal's wording

pub fn pass_reason(leaned_on: [Service], seen: Observations) -> Text {
  var reason = "it passed its trial"
  for service in leaned_on {
    reason.add("; {seen.describe(seen.readings[service.name].verdict, service)}")
  }

  reason
}

pub fn Failure.reason(self, seen: Observations) -> Text {
  cause: Text = match self {
    :struggle(service, verdict) | :not_healthy(service, verdict) => seen.describe(verdict, service)
    :lost_replica(service, replica, outage) => {
      left = health.census(service, seen.replicas_of(service.name))
      "{replica.id.label()} {outage}, leaving {service.name} with {left}"
    }
    :unlisted_service(name) => "{name} isn't in dimmer.json"
  }

  "its trial failed, since {cause}"
}
