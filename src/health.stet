// Turns a service's answers into a verdict on its latest window.
import ./config { Service }
import ./histogram { Counts, Series }
import ./probe { Answer }

pub type Verdict =
  | healthy(Counts)
  | slow(Counts)
  | uncounted  // Most of the window's responses are unknown, and the rest show no struggle.
  | silent(Text)
  | absent
  | unreadable(Text)

pub type Kind = healthy | slow | silent | unmeasured

// The verdict rests only on what has happened from `since` on.
pub data Reading { verdict: Verdict, since: MonotonicTime }

pub fn Verdict.is_struggling(self) -> Bool { self is :slow(_) | :silent(_) }

pub fn Verdict.kind(self) -> Kind {
  match self {
    :healthy(_) => :healthy
    :slow(_) => :slow
    :silent(_) => :silent
    :uncounted | :absent | :unreadable(_) => :unmeasured
  }
}

pub fn Verdict.describe(self, service: Service) -> Text {
  match self {
    :healthy(counts) => "{service.name} is healthy ({tally(counts, service)})"
    :slow(counts) => "{service.name} is struggling ({tally(counts, service)})"
    :uncounted => "{service.name} can't be measured (its counts began again, as at a restart)"
    :silent(why) => "{service.name} has stopped answering ({why})"
    :absent => "{service.name} can't be measured (it has no histogram named {service.metric})"
    :unreadable(why) => "{service.name} can't be measured ({why})"
  }
}

fn tally(counts: Counts, service: Service) -> Text {
  limit = "the limit is {service.max_slow_percent}%"
  "{counts.slow} of {counts.total} responses took over {service.slow_seconds}s, and {limit}"
}

pub type Gauge {
  window: Duration,
  latest: Sample? = none,
  intervals: Deque<Interval> = Deque(),
  // When the polls began to get no counts, no answer and no histogram, if they still do.
  failing_since: MonotonicTime? = none,
  silent_since: MonotonicTime? = none,
  absent_since: MonotonicTime? = none,
}

data Sample { at: MonotonicTime, totals: Series }

// The responses between two samples, and how much of that time they're known for.
data Interval { start: MonotonicTime, counts: Counts = Counts {}, known: Duration = 0s }

pub fn Gauge.new(window: Duration) -> Gauge { Gauge { window } }

// Returns none until the counts, or the failures to get them, have gone on for a whole window.
pub fn Gauge.record(edit self, service: Service, answer: Answer, now: MonotonicTime) -> Reading? {
  claim @window == old @window

  // A reading covers a whole window, and only a service that answered is healthy or slow.
  claim if result is some(reading) {
    now - reading.since >= old @window and match reading.verdict {
      :healthy(_) | :slow(_) | :uncounted => answer is :counted(_)
      :silent(_) => answer is :silent(_)
      :absent => answer is :absent
      :unreadable(_) => answer is not :counted(_)
    }
  }

  @silent_since = if answer is :silent(_) { @silent_since else now } else { none }
  @absent_since = if answer is :absent { @absent_since else now } else { none }
  match answer {
    :counted(totals) => {
      window = try @add_sample(totals, now)
      Reading { verdict: judge(window, service, now), since: window.start }
    }
    // The counts may be back at the next poll, so a page without them doesn't say that they're 0.
    :absent => @add_failure("it has no histogram named {service.metric}", now)
    :silent(why) | :unreadable(why) => @add_failure(why, now)
  }
}

// Returns the latest window, once there is one.
fn Gauge.add_sample(edit self, totals: Series, now: MonotonicTime) -> Interval? {
  @failing_since = none
  sample = Sample { at: now, totals }
  previous = try replace(edit @latest, sample)
  @intervals.push_back(between(previous, sample))
  while @intervals.size > 1 and now - @intervals[1].start >= @window { _ = @intervals.pop_front() }

  var window = Interval { start: @intervals[0].start }
  if now - window.start < @window { return none }

  for interval in @intervals {
    window.counts.add(interval.counts)
    window.known += interval.known
  }

  window
}

fn Gauge.add_failure(edit self, why: Str, now: MonotonicTime) -> Reading? {
  began = @failing_since else now
  @failing_since = began
  if now - began < @window { return none }

  // The next counts would be compared with ones from before the outage.
  @latest = none
  @intervals.clear()

  verdict: Verdict = if @silent_since is some(at) and now - at >= @window {
    :silent(why)
  } else if @absent_since is some(at) and now - at >= @window {
    :absent
  } else {
    :unreadable(why)
  }

  Reading { verdict, since: now - @window }
}

// Only a series that's in both samples counts, since one that appears may bring its past along.
// Counts go down when a service restarts, and nothing tells how many responses there were then.
fn between(before: Sample, after: Sample) -> Interval {
  var counts = Counts {}, is_comparable = false
  for labels, latest in after.totals {
    earlier = before.totals.get(labels) else continue
    counts.add(Counts { total: latest.total - earlier.total, slow: latest.slow - earlier.slow })
    is_comparable = true
  }

  if not (is_comparable and 0.0 <= counts.slow <= counts.total) {
    return Interval { start: before.at }
  }

  Interval { start: before.at, counts, known: after.at - before.at }
}

fn judge(window: Interval, service: Service, now: MonotonicTime) -> Verdict {
  responses = max(window.counts.total, F64(service.min_responses))
  if window.counts.slow * 100.0 > responses * service.max_slow_percent {
    :slow(window.counts)
  } else if window.known * 2 < now - window.start {
    :uncounted
  } else {
    :healthy(window.counts)
  }
}
