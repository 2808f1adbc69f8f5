// The terms in which policy.stet and trial.stet state their claims. None of this runs. It says
// again what that code does, in its own words, so that one slip can't change both.
import ./board { Board, is_lengthened, lost_a_need, went_off }
import ./config { Config }
import ./health { Reading }
import ./observations { Observations }

pub spec fn waits_longer(before: Board, after: Board, name: Str, setup: Config) -> Bool {
  is_lengthened(before.wait(name, setup.first_wait), after.wait(name, setup.first_wait))
}

// Each feature that went off leans on the service, or needs another that went off.
pub spec fn is_relief(before: Board, after: Board, service: Str) -> Bool {
  every name: Text {
    if went_off(before, after, name) {
      before.leans_on(name, service) or lost_a_need(before, after, name)
    }
  }
}

pub spec fn is_measured_struggling(seen: Observations, service: Str, settle: Duration) -> Bool {
  seen.readings.get(service) is some(reading)
    and reading.verdict is :slow(_) | :silent(_)
    and is_settled(seen, service, reading, settle)
}

pub spec fn is_measured_healthy(seen: Observations, service: Str, settle: Duration) -> Bool {
  seen.readings.get(service) is some(reading)
    and reading.verdict is :healthy(_)
    and is_settled(seen, service, reading, settle)
}

spec fn is_settled(seen: Observations, service: Str, reading: Reading, settle: Duration) -> Bool {
  if seen.disturbed.get(service) is some(at) { reading.since - at >= settle }
}

pub spec fn is_leaning_on_struggle(
  board: Board,
  name: Str,
  seen: Observations,
  setup: Config,
) -> Bool {
  board.features.get(name) is some(feature) and any service in setup.services {
    feature.loads.has(service.name)
      and seen.readings.get(service.name) is some(reading)
      and reading.verdict is :slow(_) | :silent(_)
  }
}

// A listed replica of one of the feature's services was measured during the trial, and has given no
// counts for a whole window.
pub spec fn has_lost_replica(board: Board, name: Str, seen: Observations, setup: Config) -> Bool {
  board.features.get(name) is some(feature) and any service in setup.services {
    feature.loads.has(service.name) and any replica in seen.replicas_of(service.name) {
      seen.watched.has(replica.id)
        and replica.finding?.condition is some(:silent(_) | :absent | :unreadable(_))
    }
  }
}

// The same, of one that's pending.
pub spec fn awaits_replica(board: Board, name: Str, seen: Observations, setup: Config) -> Bool {
  board.features.get(name) is some(feature) and any service in setup.services {
    feature.loads.has(service.name) and any replica in seen.replicas_of(service.name) {
      seen.watched.has(replica.id) and replica.finding is none
    }
  }
}

pub spec fn still_gives_counts(seen: Observations, service: Str) -> Bool {
  every replica in seen.replicas_of(service) {
    if seen.watched.has(replica.id) {
      replica.finding?.condition is some(:measured(_) | :patchy(_))
    }
  }
}

pub spec fn is_doing_harm(board: Board, name: Str, seen: Observations, setup: Config) -> Bool {
  is_leaning_on_struggle(board, name, seen, setup) or has_lost_replica(board, name, seen, setup)
}

pub spec fn has_earned_pass(
  board: Board,
  name: Str,
  seen: Observations,
  setup: Config,
  now: MonotonicTime,
) -> Bool {
  has_run_healthy(board, name, seen, setup, now)
    and not has_lost_replica(board, name, seen, setup)
    and not awaits_replica(board, name, seen, setup)
}

// The feature has been on for a trial's length, and each service that it leans on has been healthy
// in a window that began once that switch, and any later one, had settled.
spec fn has_run_healthy(
  board: Board,
  name: Str,
  seen: Observations,
  setup: Config,
  now: MonotonicTime,
) -> Bool {
  board.features.get(name) is some(feature)
    and seen.switches.get(name) is some(sighting)
    and sighting.is_on
    and now - sighting.since >= setup.trial
    and every service, _ in feature.loads {
      setup.services.any(polled => polled.name == service)
        and is_measured_healthy(seen, service, setup.settle)
        and seen.readings.get(service) is some(reading)
        and reading.since - sighting.since >= setup.settle
    }
}

// A service that the feature leans on is struggling, has lost a replica, or can't be shown healthy
// at the trial's end.
pub spec fn has_earned_failure(
  board: Board,
  name: Str,
  seen: Observations,
  setup: Config,
  now: MonotonicTime,
) -> Bool {
  is_doing_harm(board, name, seen, setup)
    or (seen.switches.get(name) is some(sighting)
      and now - sighting.since >= setup.trial
      and not has_run_healthy(board, name, seen, setup, now))
}

// The feature is free to come back, it has been off for its whole wait, and each service that it
// leans on has a settled reading with no sign of trouble, and isn't in doubt.
pub spec fn is_due(
  board: Board,
  name: Str,
  seen: Observations,
  setup: Config,
  now: MonotonicTime,
) -> Bool {
  board.features.get(name) is some(feature)
    and board.trial is none
    and not board.pinned.has(name)
    and not board.soon_required.has(name)
    and every need in feature.needs { board.is_on(need) }
    and seen.switches.get(name) is some(sighting)
    and not sighting.is_on
    and now - sighting.since >= board.wait(name, setup.first_wait)
    and every service, _ in feature.loads {
      seen.readings.get(service) is some(reading)
        and reading.verdict is :healthy(_) | :absent
        and is_settled(seen, service, reading, setup.settle)
        and not is_in_doubt(service, seen, setup)
    }
}

pub spec fn is_in_doubt(name: Str, seen: Observations, setup: Config) -> Bool {
  any service in setup.services {
    service.name == name and health.may_be_slow(service, seen.replicas_of(service.name))
  }
}

pub spec fn is_first_due(
  board: Board,
  name: Str,
  seen: Observations,
  setup: Config,
  now: MonotonicTime,
) -> Bool {
  board.features.get(name) is some(feature)
    and is_due(board, name, seen, setup, now)
    and every other, rival in board.features {
      if is_due(board, other, seen, setup, now) { rival.value <= feature.value }
    }
}

pub spec fn all_lean_on(board: Board, names: [Text], service: Str) -> Bool {
  every name in names { board.is_on(name) and board.leans_on(name, service) }
}
