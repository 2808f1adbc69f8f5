// Judges a service by what has been found of its replicas.
import ./config { Service }
import ./gauge { Condition, Finding }
import ./histogram { Counts }
import ./probe { ReplicaId }

pub data Replica {
  id: ReplicaId,
  finding: Finding? = none,        // One that has none is pending.
  last_added: Counts = Counts {},  // The responses in the latest finding that had counts.
}

pub fn Replica.note(edit self, take finding: Finding?) {
  @finding = finding
  if @counts() is some(counts) { @last_added = counts }
}

pub type Verdict =
  | healthy(Counts)
  | slow(Counts)
  | patchy  // Too few replicas are measured, and one of the others is `Condition.patchy`.
  | silent(Text)
  | absent
  | unreadable(Text)

pub type Kind = healthy | slow | silent | unmeasured

// The verdict rests only on what has happened from `since` on.
pub data Reading { verdict: Verdict, since: MonotonicTime }

pub fn Verdict.is_struggling(self) -> Bool { self is :slow(_) | :silent(_) }

pub fn Verdict.kind(self) -> Kind {
  match self {
    :healthy(_) => :healthy
    :slow(_) => :slow
    :silent(_) => :silent
    :patchy | :absent | :unreadable(_) => :unmeasured
  }
}

pub fn Verdict.describe(self, service: Service, replicas: [Replica]) -> Text {
  summary: Text = match self {
    :healthy(counts) => "{service.name} is healthy ({tally(counts, service)})"
    :slow(counts) => "{service.name} is struggling ({tally(counts, service)})"
    :patchy => "{service.name} can't be measured (its counts began again, as at a restart)"
    :silent(why) => "{service.name} has stopped answering ({why})"
    :absent => "{service.name} can't be measured ({service.absence()})"
    :unreadable(why) => "{service.name} can't be measured ({why})"
  }

  if not replicas.any(replica => replica.id.name is not none) { return summary }
  "{summary}, with {census(service, replicas, has_told_counts: self is :healthy(_) | :slow(_))}"
}

// Says how many of the replicas are measured, and which are silent.
pub fn census(service: Service, replicas: [Replica], has_told_counts: Bool = false) -> Text {
  measured = replicas.count(replica => replica.is_measured())
  var text = "{measured.with_commas()} of {replicas.size.with_noun("replica", "replicas")} measured"
  if not has_told_counts { text.add(" ({tally(known_responses(replicas), service)})") }

  silent = replicas.filter(replica => replica.is_silent()).filter_map(replica => replica.id.name)
  if not silent.is_empty() { text.add(" and {silent.join(", ")} silent") }
  text
}

fn tally(counts: Counts, service: Service) -> Text {
  limit = "the limit is {service.max_slow_percent}%"
  "{counts.slow} of {counts.total} responses took over {service.slow_seconds}s, and {limit}"
}

pub fn Replica.is_measured(self) -> Bool { @finding?.condition is some(:measured(_)) }

pub fn Replica.is_silent(self) -> Bool { @finding?.condition is some(:silent(_)) }

pub fn Replica.is_pending(self) -> Bool { @finding is none }

fn Replica.lacks_histogram(self) -> Bool { @finding?.condition is some(:absent) }

// Says how the replica has gone a whole window without giving counts, if it has.
pub fn Replica.outage(self, service: Service) -> Text? {
  lapse = "gave no counts for a whole window"
  match try @finding?.condition {
    :measured(_) | :patchy(_) => none
    :silent(why) => "fell silent ({why})"
    :absent => "{lapse} ({service.absence()})"
    :unreadable(why) => "{lapse} ({why})"
  }
}

// Returns why the replica is silent, if it is.
fn Replica.silence(self) -> Text? {
  if @finding?.condition is some(:silent(why)) { why } else { none }
}

fn Replica.counts(self) -> Counts? { (try @finding).counts() }

// Returns none if the service has no verdict yet.
pub fn judge(service: Service, replicas: [Replica]) -> Reading? {
  require not replicas.is_empty()
  claim is_first_that_applies(result?.verdict, service, replicas)

  // A service is never called healthy unless at least half of its replicas are measured.
  claim if result?.verdict is some(:healthy(_)) {
    replicas.count(replica => replica.finding?.condition is some(:measured(_))) * 2 >= replicas.size
  }

  // With up to half of them lost, it takes a slow response at one of the others to cost a feature.
  claim if result is some(reading) and reading.verdict is :slow(_) | :silent(_) {
    replicas.count(replica => replica.finding?.condition is some(:silent(_))) * 2 > replicas.size
      or any replica in replicas { has_slow_responses(replica) }
  }

  // A reading is no newer than any part that it rests on, so it's only settled if they all are.
  claim if result is some(reading) {
    every replica in replicas {
      if replica.finding is some(finding) and is_part_of(finding.condition, reading.verdict) {
        reading.since <= finding.since
      }
    }
  }

  verdict = try first_verdict(service, replicas)
  starts = replicas.filter_map(replica => {
    if verdict.rests_on(replica) { replica.finding?.since } else { none }
  })

  Reading { verdict, since: starts.min() else panic("every verdict rests on a finding") }
}

spec fn is_first_that_applies(verdict: Verdict?, service: Service, replicas: [Replica]) -> Bool {
  measured = replicas.count(replica => replica.finding?.condition is some(:measured(_)))
  silent = replicas.count(replica => replica.finding?.condition is some(:silent(_)))
  absent = replicas.count(replica => replica.finding?.condition is some(:absent))
  pending = replicas.count(replica => replica.finding is none)
  if is_over_limit(known_responses(replicas), service) { return verdict is some(:slow(_)) }
  if silent * 2 > replicas.size { return verdict is some(:silent(_)) }
  if measured * 2 >= replicas.size { return verdict is some(:healthy(_)) }
  if (measured + pending) * 2 >= replicas.size { return verdict is none }
  if (measured + absent) * 2 >= replicas.size { return verdict is some(:absent) }
  verdict is some(:patchy | :unreadable(_))
}

spec fn has_slow_responses(replica: Replica) -> Bool {
  replica.finding?.condition is some(:measured(counts) | :patchy(counts)) and counts.slow != 0.0
}

spec fn is_part_of(condition: Condition, verdict: Verdict) -> Bool {
  if verdict is :silent(_) { return condition is :silent(_) }
  condition is :measured(_) | :patchy(_) or verdict is not :healthy(_) | :slow(_)
}

fn first_verdict(service: Service, replicas: [Replica]) -> Verdict? {
  claim is_first_that_applies(result, service, replicas)

  counts = known_responses(replicas)
  if is_over_limit(counts, service) { return :slow(counts) }

  if replicas.count(replica => replica.is_silent()) * 2 > replicas.size {
    why = replicas.filter_map(replica => replica.silence())[0]
    return :silent(why)
  }

  measured = replicas.count(replica => replica.is_measured())
  pending = replicas.count(replica => replica.is_pending())
  absent = replicas.count(replica => replica.lacks_histogram())
  if measured * 2 >= replicas.size { return :healthy(counts) }
  if (measured + pending) * 2 >= replicas.size { return none }
  if (measured + absent) * 2 >= replicas.size { return :absent }

  for replica in replicas {
    if replica.finding?.condition is some(:patchy(_)) { return :patchy }
    if replica.finding?.condition is some(:unreadable(why)) { return :unreadable(why) }
  }

  :unreadable("too few of its replicas give counts")
}

fn known_responses(replicas: [Replica]) -> Counts {
  claim result.slow == 0.0 or any replica in replicas { has_slow_responses(replica) }

  var all = Counts {}
  for replica in replicas {
    if replica.counts() is some(counts) { all.add(counts) }
  }

  all
}

// Returns whether the service would be over its limit if each pending replica still added the
// responses that it last added.
pub fn may_be_slow(service: Service, replicas: [Replica]) -> Bool {
  var all = known_responses(replicas)
  for replica in replicas {
    if replica.is_pending() { all.add(replica.last_added) }
  }

  is_over_limit(all, service)
}

fn is_over_limit(counts: Counts, service: Service) -> Bool {
  claim if result { counts.slow > 0.0 }

  counts.slow * 100.0 > max(counts.total, F64(service.min_responses)) * service.max_slow_percent
}

fn Verdict.rests_on(self, replica: Replica) -> Bool {
  match self {
    :healthy(_) | :slow(_) => replica.counts() is not none
    :silent(_) => replica.is_silent()
    :patchy | :absent | :unreadable(_) => not replica.is_pending()
  }
}
