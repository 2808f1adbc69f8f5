// What a run has seen: each service's latest reading and replicas, and when each switch was made.
//
// None of it is saved, so a new run measures afresh and begins each wait again, and a jump in the
// date changes nothing.
import ./board { Board }
import ./config { Service }
import ./features { Load }
import ./health { Reading, Replica, Verdict }
import ./probe { ReplicaId }

pub type Observations {
  pub readonly readings: Map<Text, Reading> = Map(),
  pub readonly replicas: Map<Text, List<Replica>> = Map(),
  // The replicas that the trial watches, which are those that have been measured during it. Between
  // trials, these are the ones that are measured as the next may begin.
  pub readonly watched: Set<ReplicaId> = Set(),
  pub readonly switches: Map<Text, Sighting> = Map(),
  // When a feature that leans on each service was last switched.
  pub readonly disturbed: Map<Text, MonotonicTime> = Map(),
}
  // A service is never taken as undisturbed since before a switch of a feature that leans on it.
  claim every _, sighting in @switches {
    every service, _ in sighting.loads { is_disturbed_since(@disturbed, service, sighting.since) }
  }

  // No disturbance is forgotten, or moved back.
  claim every method {
    every service, at in old @disturbed { is_disturbed_since(@disturbed, service, at) }
  }

  claim every method except [note_watched] { identical(@watched, old @watched) }

  claim every method except [note_switches] {
    identical(@switches, old @switches) and identical(@disturbed, old @disturbed)
  }

// When a switch was first seen in the position that it has now, and what its feature leans on.
pub data Sighting { is_on: Bool, since: MonotonicTime, loads: Map<Text, Load> }

pub spec fn is_disturbed_since(
  disturbed: Map<Text, MonotonicTime>,
  service: Str,
  time: MonotonicTime,
) -> Bool {
  disturbed.get(service) is some(at) and at >= time
}

// Whether every switch has been noted as it stands.
pub spec fn Observations.has_noted(self, board: Board) -> Bool {
  every name, feature in board.features {
    @switches.get(name) is some(sighting)
      and sighting.is_on == board.is_on(name)
      and identical(sighting.loads, feature.loads)
  }
}

// Whether a feature that leans on the service has been switched or removed since it was noted.
pub spec fn Observations.has_switch_to_note(self, board: Board, service: Str) -> Bool {
  any name, was in @switches {
    board.switches.get(name) != was.is_on and was.loads.has(service)
  }
}

pub fn Observations.new() -> Observations {
  claim result.readings.is_empty() and result.switches.is_empty()

  Observations {}
}

pub fn Observations.note_reading(edit self, service: Str, reading: Reading?) {
  claim identical(@readings.get(service), reading)
  claim every other: Text {
    other == service or identical(@readings.get(other), (old @readings).get(other))
  }

  if reading is some(latest) { @readings[service] = latest } else { @readings.swap_remove(service) }
}

pub fn Observations.note_replicas(edit self, service: Str, take replicas: List<Replica>) {
  claim identical(@replicas_of(service), (old replicas)[..])

  @replicas[service] = replicas
}

pub fn Observations.replicas_of(self, service: Str) -> [Replica] { @replicas.get(service) else [] }

// Words a verdict on the service, with what's known of its replicas.
pub fn Observations.describe(self, verdict: Verdict, service: Service) -> Text {
  verdict.describe(service, @replicas_of(service.name))
}

pub fn Observations.note_watched(edit self, board: Board) {
  claim identical(@readings, old @readings) and identical(@replicas, old @replicas)

  // A trial forgets no replica that it has seen measured, and inherits none from an earlier one.
  claim every id: ReplicaId {
    @watched.has(id)
      == ((board.trial is not none and (old @watched).has(id)) or is_measured_now(@replicas, id))
  }

  latest = measured_now(@replicas)
  @watched = if board.trial is none { latest } else { @watched.union(latest) }
}

fn measured_now(listed: Map<Text, List<Replica>>) -> Set<ReplicaId> {
  claim every id: ReplicaId { result.has(id) == is_measured_now(listed, id) }

  var found = Set<ReplicaId>()
  for _, replicas in listed {
    invariant every id in found { is_measured_now(listed, id) }
    invariant every service, done in listed {
      _rest.has(service)
        or every replica in done { not replica.is_measured() or found.has(replica.id) }
    }

    found.extend(replicas.filter(replica => replica.is_measured()).map(replica => replica.id))
  }

  found
}

spec fn is_measured_now(listed: Map<Text, List<Replica>>, id: ReplicaId) -> Bool {
  any _, replicas in listed {
    any replica in replicas {
      replica.id == id and replica.finding?.condition is some(:measured(_))
    }
  }
}

// Times every switch, whether the dimmer, a person or an edit made it.
pub fn Observations.note_switches(edit self, board: Board, now: MonotonicTime) {
  claim @has_noted(board) and identical(@readings, old @readings)

  // A switch that's new or has moved is timed from now, and any other keeps its time.
  claim every name, sighting in @switches {
    board.features.has(name)
      and sighting.since
        == if (old @switches).get(name) is some(was) and was.is_on == board.is_on(name) {
          was.since
        } else {
          now
        }
  }

  // One that has moved or left the table also disturbs the services that it used to lean on.
  claim every service: Text {
    if (old self).has_switch_to_note(board, service) {
      is_disturbed_since(@disturbed, service, now)
    }
  }

  // Nothing but a switch disturbs a service, or the dimmer could be kept from ever acting.
  claim every service, at in @disturbed {
    (old self).carries_over(board, now, service, at) or was_switched(@switches, service, at)
  }

  var switches = Map<Text, Sighting>(), disturbed = copy @disturbed
  for name, was in @switches {
    if board.switches.get(name) != was.is_on { disturb(edit disturbed, was.loads, now) }
  }

  for name, feature in board.features {
    invariant every done, _ in switches { not _rest.has(done) }

    is_on = board.is_on(name)
    since = if @switches.get(name) is some(was) and was.is_on == is_on { was.since } else { now }
    switches[name] = Sighting { is_on, since, loads: feature.loads }

    // An edit may have added a service since the switch was made.
    disturb(edit disturbed, feature.loads, since)
  }

  (@switches, @disturbed) = (switches, disturbed)
}

// Whether a disturbance at this time was known already, or comes of a noted switch that has moved.
spec fn Observations.carries_over(
  self,
  board: Board,
  now: MonotonicTime,
  service: Str,
  at: MonotonicTime,
) -> Bool {
  @disturbed.get(service) == at or (at == now and @has_switch_to_note(board, service))
}

spec fn was_switched(switches: Map<Text, Sighting>, service: Str, at: MonotonicTime) -> Bool {
  any _, sighting in switches { sighting.since == at and sighting.loads.has(service) }
}

fn disturb(edit disturbed: Map<Text, MonotonicTime>, loads: Map<Text, Load>, time: MonotonicTime) {
  claim every service, _ in loads { is_disturbed_since(disturbed, service, time) }
  claim every service, at in old disturbed { is_disturbed_since(disturbed, service, at) }
  claim every service, at in disturbed {
    (old disturbed).get(service) == at or (at == time and loads.has(service))
  }

  for service, _ in loads {
    disturbed[service] = max(disturbed.get(service) else time, time)
  }
}

pub fn Observations.has_stood(self, name: Str, time: Duration, now: MonotonicTime) -> Bool {
  @switches.get(name) is some(sighting) and now - sighting.since >= time
}

// Returns the service's reading if all of it was taken after the last switch had time to settle.
pub fn Observations.settled_reading(self, service: Str, settle: Duration) -> Reading? {
  reading = try @readings.get(service)
  if @disturbed.get(service) is some(at) and reading.since - at < settle { return none }
  reading
}
