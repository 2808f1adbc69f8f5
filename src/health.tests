import ./helpers { at_second, replica_named, service_named, tally_of }

const sound = Condition.measured(tally_of(1000, 10))
const dead = Condition.silent("down")

// The first replica's window began at second 0, the next one's at second 1, and so on.
fn replicas_in(conditions: [Condition?]) -> List<Replica> {
  List.filled_by(conditions.size, at => {
    finding = conditions[at].map(condition => Finding { condition, since: at_second(at) })
    replica_named("r{at}", finding)
  })
}

fn reading_of(conditions: [Condition?]) -> Reading? {
  judge(service_named("catalog"), replicas_in(conditions))
}

fn verdict_of(conditions: [Condition?]) -> Verdict? { reading_of(conditions)?.verdict }

test "the replicas' known responses are added up" {
  expect verdict_of([sound, sound, sound]) == :healthy(tally_of(3000, 30))
  expect verdict_of([sound, :measured(tally_of(1000, 90))]) == :healthy(tally_of(2000, 100))
  expect verdict_of([sound, :patchy(tally_of(1000, 91)), none]) == :slow(tally_of(2000, 101))
}

test "min_responses applies to the sum" {
  few = Condition.measured(tally_of(3, 3))
  expect verdict_of([few]) == :healthy(tally_of(3, 3))
  expect verdict_of([few, few]) == :slow(tally_of(6, 6))
}

test "a service struggles if more than half of its replicas are silent, and not if half are" {
  expect verdict_of([sound, dead]) == :healthy(tally_of(1000, 10))
  expect verdict_of([none, dead]) is none
  expect verdict_of([sound, dead, dead]) == :silent("down")
  expect verdict_of([:measured(tally_of(100, 9)), dead, dead]) == :slow(tally_of(100, 9))
}

test "short of half measured, the pending replicas come first, and then those with no histogram" {
  expect verdict_of([sound, none, :absent]) is none
  expect verdict_of([sound, dead, :absent]) == :absent
  expect verdict_of([sound, dead, :unreadable("404")]) == :unreadable("404")
  expect verdict_of([sound, dead, :patchy(tally_of(10, 0))]) == :patchy
  expect verdict_of([none, dead, :absent]) == :unreadable("too few of its replicas give counts")
}

test "a reading is as old as the oldest part that it rests on" {
  expect reading_of([dead, :patchy(tally_of(10, 0)), sound, sound])?.since == at_second(1)
  expect reading_of([sound, dead, dead])?.since == at_second(1)
  expect reading_of([sound, :absent, dead])?.since == at_second(0)
}

fn told_of(conditions: [Condition?]) -> Text? {
  verdict_of(conditions)
    .map(verdict => verdict.describe(service_named("catalog"), replicas_in(conditions)))
}

test "a verdict is told with the summed counts, how many are measured, and the silent ones" {
  counts = "responses took over 0.25s, and the limit is 5%"
  expect told_of([sound])
    == "catalog is healthy (10 of 1000 {counts}), with 1 of 1 replica measured"
  expect told_of([sound, dead, :patchy(tally_of(100, 90)), none])
    == "catalog is struggling (100 of 1100 {counts}), with 1 of 4 replicas measured and r1 silent"
  expect told_of([dead, sound, dead])
    == "catalog has stopped answering (down), "
      + "with 1 of 3 replicas measured (10 of 1000 {counts}) and r0, r2 silent"
}

type Percent = Int where 0 <= it <= 5
type Hundreds = Int where 0 <= it <= 1000
type Fate = stays | pending | silent

test "losing up to half of a service's sound replicas never makes it struggle" (
  fates: List<(Hundreds, Percent, Fate)>,
) {
  lost = fates.count(((_, _, fate)) => fate is not :stays)
  conditions: List<Condition?> = fates.map(((hundreds, percent, fate)) => match fate {
    :stays => some(Condition.measured(tally_of(100 * hundreds, percent * hundreds)))
    :pending => none
    :silent => some(dead)
  })

  if not fates.is_empty() {
    expect (verdict_of(conditions) is some(:healthy(_))) == (lost * 2 <= fates.size)
  }
}
