// A service's listed replicas, each with a gauge of its own.
import ./config { Service }
import ./gauge { Finding, Gauge }
import ./health { Replica }
import ./probe { Answer, Probe, ReplicaId }

pub type Fleet { service: Service, members: Map<ReplicaId, Member>, logged: health.Kind? = none }

data Member { probe: Probe, gauge: Gauge, finding: Finding? = none }

pub fn Fleet.new(service: Service, window: Duration, probes: [Probe]) -> Fleet {
  members = Map.of(probes, probe => (probe.replica, Member { probe, gauge: Gauge(window) }))
  Fleet { service, members }
}

pub fn Fleet.probes(self) -> List<Probe> { @members.map((_, member) => member.probe) }

pub fn Fleet.replicas(self) -> List<Replica> {
  @members.map((id, member) => Replica { id, finding: member.finding })
}

pub fn Fleet.record(edit self, id: ReplicaId, answer: Answer, now: MonotonicTime) {
  // An answer is only compared with its own replica's, and counts for no other.
  claim every other: ReplicaId {
    other == id or identical(@members.get(other), (old @members).get(other))
  }

  edit member = @members[id]
  member.finding = member.gauge.record(@service.metric, answer, now)
}

// Returns a line for each change in health since the last call.
pub fn Fleet.take_changes(edit self) -> List<Text> {
  var lines = List<Text>()
  if health.judge(@service, @replicas()) is some(reading) and reading.verdict.kind() != @logged {
    @logged = reading.verdict.kind()
    lines.push(reading.verdict.describe(@service))
  }

  lines
}
