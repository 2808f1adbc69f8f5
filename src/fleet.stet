// A service's listed replicas, each with a gauge of its own.
import ./config { Service }
import ./gauge { Gauge }
import ./health { Replica }
import ./histogram { Counts }
import ./probe { Answer, Probe, ReplicaId }

pub type Fleet {
  service: Service,
  window: Duration,
  members: Map<ReplicaId, Member> = Map(),
  logged: health.Kind? = none,
}
  claim every id, member in @members { member.replica.id == id }

data Member { replica: Replica, probe: Probe, gauge: Gauge, is_logged_silent: Bool = false }

pub fn Fleet.new(service: Service, window: Duration, probes: [Probe]) -> Fleet {
  var fleet = Fleet { service, window }
  fleet.relist(probes)
  fleet
}

pub fn Fleet.relist(edit self, probes: [Probe]) {
  // One that leaves stops counting at once.
  claim every id: ReplicaId { @members.has(id) == probes.any(probe => probe.replica == id) }

  // Those that stay keep their counts, and one that joins has none.
  claim every id, member in @members {
    if (old @members).get(id) is some(was) {
      identical(member, was)
    } else {
      identical(member.gauge, Gauge(@window))
        and member.replica.finding is none
        and member.replica.last_added == Counts {}
    }
  }

  var members = Map<ReplicaId, Member>()
  for probe in probes {
    members[probe.replica] = @members.get(probe.replica)
      else Member { replica: Replica { id: probe.replica }, probe, gauge: Gauge(@window) }
  }

  @members = members
}

pub fn Fleet.probes(self) -> List<Probe> { @members.map((_, member) => member.probe) }

pub fn Fleet.replicas(self) -> List<Replica> { @members.map((_, member) => member.replica) }

pub fn Fleet.record(edit self, id: ReplicaId, answer: Answer, now: MonotonicTime) {
  // An answer is only compared with its own replica's, and counts for no other.
  claim every other: ReplicaId {
    other == id or identical(@members.get(other), (old @members).get(other))
  }

  edit member = @members.get(id) else return  // It left the list while it was being asked.
  member.replica.note(member.gauge.record(answer, now))
}

// Returns a line for each change in health since the last call.
pub fn Fleet.take_changes(edit self) -> List<Text> {
  var lines = List<Text>()
  for id, edit member in @members {
    if id.name is none { continue }  // The service's own line says it all.
    match member.replica.finding?.condition {
      some(:silent(why)) if not member.is_logged_silent =>
        lines.push("{id.label()} has fallen silent ({why})")
      some(:measured(_)) if member.is_logged_silent => lines.push("{id.label()} is measured again")
      else => continue
    }

    member.is_logged_silent = not member.is_logged_silent
  }

  replicas = @replicas()
  if health.judge(@service, replicas) is some(reading) and reading.verdict.kind() != @logged {
    @logged = reading.verdict.kind()
    lines.push(reading.verdict.describe(@service, replicas))
  }

  lines
}
