// Turns one replica's answers into a finding on its latest window.
import ./histogram { Counts, Series }
import ./probe { Answer }

pub type Condition =
  | measured(Counts)
  | patchy(Counts)  // Most of the window's responses are unknown, and these are the rest.
  | silent(Text)
  | absent
  | unreadable(Text)

// The condition rests only on what has happened from `since` on.
pub data Finding { condition: Condition, since: MonotonicTime }

pub fn Finding.counts(self) -> Counts? {
  if @condition is :measured(counts) | :patchy(counts) { counts } else { none }
}

pub type Gauge {
  window: Duration,
  latest: Sample? = none,
  intervals: Deque<Interval> = Deque(),
  // The polls since the last counts, back to the latest one that's a whole window old.
  outage: Deque<Miss> = Deque(),
}

data Sample { at: MonotonicTime, totals: Series }

// A poll that got no counts.
data Miss { at: MonotonicTime, kind: MissKind, why: Text }
type MissKind = silent | absent | unreadable

// The responses between two samples, and how much of that time they're known for.
data Interval { start: MonotonicTime, counts: Counts = Counts {}, known: Duration = 0s }

pub fn Gauge.new(window: Duration) -> Gauge { Gauge { window } }

// Returns none until the counts, or the failures to get them, have gone on for a whole window.
pub fn Gauge.record(edit self, answer: Answer, now: MonotonicTime) -> Finding? {
  claim @window == old @window

  // A finding covers a whole window, and only a replica that answered has counts.
  claim if result is some(finding) {
    now - finding.since >= old @window and match finding.condition {
      :measured(_) | :patchy(_) => answer is :counted(_)
      :absent => answer is :absent(_)
      :silent(_) | :unreadable(_) => answer is not :counted(_)
    }
  }

  match answer {
    :counted(totals) => {
      window = try @add_sample(totals, now)
      is_measured = window.known * 2 >= now - window.start
      Finding {
        condition: if is_measured { :measured(window.counts) } else { :patchy(window.counts) },
        since: window.start,
      }
    }
    // The counts may be back at the next poll, so a page without them doesn't say that they're 0.
    :absent(why) => @add_miss(:absent, why, now)
    :unreadable(why) => @add_miss(:unreadable, why, now)
    :silent(why) => @add_miss(:silent, why, now)
  }
}

// Returns the latest window, once there is one.
fn Gauge.add_sample(edit self, totals: Series, now: MonotonicTime) -> Interval? {
  @outage.clear()
  sample = Sample { at: now, totals }
  previous = try replace(edit @latest, sample)
  @intervals.push_back(between(previous, sample))
  while @intervals.size > 1 and now - @intervals[1].start >= @window { _ = @intervals.pop_front() }

  var window = Interval { start: @intervals[0].start }
  if now - window.start < @window { return none }

  for interval in @intervals {
    window.counts.add(interval.counts)
    window.known += interval.known
  }

  window
}

fn Gauge.add_miss(edit self, kind: MissKind, why: Str, now: MonotonicTime) -> Finding? {
  @outage.push_back(Miss { at: now, kind, why })
  while @outage.size > 1 and now - @outage[1].at >= @window { _ = @outage.pop_front() }
  if now - @outage[0].at < @window { return none }

  // The next counts would be compared with ones from before the outage.
  @latest = none
  @intervals.clear()

  // The first poll only marks when the window began. Half of the rest are enough for silence, since
  // a replica in a crash loop gives some other answer now and then, as it starts.
  silences = @outage.filter_map(miss => {
    if miss.kind is :silent and now - miss.at < @window { miss.why } else { none }
  })

  condition: Condition = if silences.last() is some(latest)
      and silences.size * 2 >= @outage.size - 1 {
    :silent(latest)
  } else if @outage.all(miss => miss.kind is :absent) {
    :absent
  } else {
    :unreadable(why)
  }

  Finding { condition, since: now - @window }
}

// Only a series that's in both samples counts, since one that appears may bring its past along.
// Its counts go down when it restarts, and nothing tells how many responses it had then.
fn between(before: Sample, after: Sample) -> Interval {
  var counts = Counts {}, is_comparable = false, went_up = 0, went_down = 0
  for labels, latest in after.totals {
    earlier = before.totals.get(labels) else continue
    is_comparable = true
    added = Counts { total: latest.total - earlier.total, slow: latest.slow - earlier.slow }
    if not 0.0 <= added.slow <= added.total {
      went_down += 1
    } else if added.total > 0.0 {
      went_up += 1
      counts.add(added)
    }
  }

  is_known = is_comparable and (went_down == 0 or went_down < went_up)
  Interval { start: before.at, counts, known: if is_known { after.at - before.at } else { 0s } }
}
