import ./config { Service }
import ./health { Reading, Verdict }
import ./helpers { at_second, no_histogram, one_series, replica_named, service_named, tally_of }

// Returns the reading of a service whose only replica has this gauge.
fn Gauge.read_alone(edit self, service: Service, answer: Answer, now: MonotonicTime) -> Reading? {
  health.judge(service, [replica_named("a", @record(answer, now))])
}

fn counted(total: Int, slow: Int) -> Answer { one_series(tally_of(total, slow)) }

// Records an answer every ten seconds with a window of twenty, and returns the last reading.
fn reading_after(answers: [Answer]) -> Reading? {
  var gauge = Gauge(20s), reading: Reading? = none
  for poll, answer in answers {
    reading = gauge.read_alone(service_named("catalog"), answer, at_second(10 * poll))
  }

  reading
}

fn verdict_after(answers: [Answer]) -> Verdict? { reading_after(answers)?.verdict }

test "only the latest whole window is judged" {
  expect reading_after([counted(9000, 9000), counted(9100, 9100)]) is none
  expect reading_after([counted(0, 0), counted(900, 900), counted(1000, 901), counted(1100, 902)])
    == Reading { verdict: :healthy(Counts { total: 200.0, slow: 2.0 }), since: at_second(10) }
}

test "a service struggles once it's over the limit, and not at it" {
  expect verdict_after([counted(0, 0), counted(0, 0), counted(1000, 50)]) is some(:healthy(_))
  expect verdict_after([counted(0, 0), counted(0, 0), counted(1000, 51)]) is some(:slow(_))
}

test "a few slow responses in a quiet window aren't a struggle, but more of them are" {
  expect verdict_after([counted(0, 0), counted(0, 0), counted(each(0, 5), 0)]) is some(:healthy(_))
  expect verdict_after([counted(0, 0), counted(0, 0), counted(5, 5)]) is some(:healthy(_))
  expect verdict_after([counted(0, 0), counted(0, 0), counted(6, 6)]) is some(:slow(_))
}

test "a restart of the service neither hides a struggle nor makes one up" {
  expect verdict_after([counted(9000, 0), counted(9100, 50), counted(10, 0)]) is some(:slow(_))
  expect verdict_after([counted(9000, 900), counted(9100, 900), counted(8000, 800)])
    is some(:healthy(_))
}

test "a service that keeps crashing isn't healthy for want of counts" {
  down = Answer.silent("down")
  expect verdict_after([counted(9000, 0), each(down, counted(1000, 900)), counted(100, 90)])
    == :patchy
}

test "a missed poll gives no verdict, and loses no counts" {
  missed = Answer.silent("timed out")
  expect verdict_after([counted(0, 0), counted(0, 0), counted(0, 0), missed]) is none
  expect verdict_after([counted(0, 0), missed, counted(100, 50)]) is some(:slow(_))
}

test "a service is only silent after a whole window with no counts, half of it with no answer" {
  (silent, unreadable) = (Answer.silent("down"), Answer.unreadable("404"))
  expect verdict_after([silent, silent]) is none
  expect verdict_after([silent, silent, silent]) == :silent("down")
  expect verdict_after([unreadable, unreadable, silent]) == :silent("down")
  expect verdict_after([silent, silent, no_histogram]) == :silent("down")
  expect verdict_after([silent, unreadable, unreadable]) is some(:unreadable(_))
  expect verdict_after([silent, silent, counted(0, 0), silent]) is none
}

test "measuring starts again after an outage" {
  silent = Answer.silent("down")
  expect verdict_after([counted(0, 0), silent, silent, silent, counted(100, 100)]) is none
}

test "a histogram that appears is measured from then on" {
  unused: List<Answer> = [no_histogram, no_histogram, no_histogram]
  expect verdict_after(unused) == :absent
  expect verdict_after(unused + [counted(100, 50)]) is none
  expect verdict_after(unused + [counted(100, 50), counted(100, 50), counted(200, 100)])
    == :slow(Counts { total: 100.0, slow: 50.0 })
}

test "a page that lacks the histogram once neither makes up a struggle nor hides one" {
  expect verdict_after([counted(9000, 900), no_histogram, counted(9100, 900)])
    == :healthy(Counts { total: 100.0, slow: 0.0 })
  expect verdict_after([counted(9000, 0), no_histogram, counted(9100, 90)])
    == :slow(Counts { total: 100.0, slow: 90.0 })

  // The verdict `:absent` would let a trial begin.
  expect verdict_after([counted(0, 0), counted(100, 90), no_histogram]) is none
}

type Few = Int where 0 <= it <= 20

// What a service does before a poll, and what the poll finds.
data Poll { seconds: Few, fast: Few, slow: Few, reply: Reply }
type Reply = counts | more_counts | nothing | nonsense | no_histogram

fn Reply.answer(self, total: Int, slow: Int) -> Answer {
  match self {
    :counts | :more_counts => counted(total, slow)
    :nothing => :silent("down")
    :nonsense => :unreadable("404")
    :no_histogram => no_histogram
  }
}

// The claims on settling take a reading's `since` on trust.
test "a reading tells of all that happened from its start on, and of nothing before" (
  polls: List<Poll>,
) {
  service = Service { ..service_named("catalog"), min_responses: 30, max_slow_percent: 50.0 }
  var gauge = Gauge(20s), second = 0, past = List<(MonotonicTime, Poll)>()
  for poll in polls {
    second += poll.seconds + 1
    past.push((at_second(second), poll))
    total = past.sum(((_, p)) => Int(p.fast) + p.slow)
    answer = poll.reply.answer(total, past.sum(((_, p)) => Int(p.slow)))
    reading = gauge.read_alone(service, answer, at_second(second))
    is_counting = past.all(((_, p)) => p.reply is :counts | :more_counts)
    if is_counting {
      expect (reading is none) == (at_second(second) - past[0].0 < 20s)
    }

    Reading { verdict, since } = reading else continue
    within = past.filter(((at, _)) => at > since).map(((_, p)) => p)
    (fast, slow) = (within.sum(p => Int(p.fast)), within.sum(p => Int(p.slow)))
    counts = Counts { total: F64(fast + slow), slow: F64(slow) }
    match verdict {
      :healthy(told) => expect told == counts and (slow <= fast or slow <= 15)
      :slow(told) => expect told == counts and slow > fast and slow > 15
      :patchy => panic("the counts never go down")
      :silent(_) => {
        expect within.all(p => p.reply is not :counts | :more_counts)
        expect within.count(p => p.reply is :nothing) * 2 >= within.size
      }
      :unreadable(_) => expect within.all(p => p.reply is not :counts | :more_counts)
      :absent => expect within.all(p => p.reply is :no_histogram)
    }
  }
}

test "after a whole window with no counts, a replica is silent just if half of its polls were" (
  polls: List<(Few, Reply)>,
) {
  var gauge = Gauge(20s), second = 0, failures = List<(Int, Reply)>()
  for (seconds, reply) in polls {
    second += seconds / 2 + 1
    finding = gauge.record(reply.answer(0, 0), at_second(second))
    if reply is :counts | :more_counts {
      failures.clear()
      continue
    }

    failures.push((second, reply))
    window = failures.filter(((at, _)) => at > second - 20)
    unanswered = window.count(((_, given)) => given is :nothing)
    if second - failures[0].0 < 20 {
      expect finding is none
    } else if unanswered * 2 >= window.size {
      expect finding?.condition == :silent("down")
    } else {
      // The histogram has been lacking since a poll that's at least a window old.
      lacking = failures.filter(((at, _)) => {
        failures.all(((later, given)) => later < at or given is :no_histogram)
      })

      if lacking.any(((at, _)) => second - at >= 20) {
        expect finding?.condition == :absent
      } else {
        why = if reply is :no_histogram { "it has no histogram named seconds" } else { "404" }
        expect finding?.condition == :unreadable(if reply is :nothing { "down" } else { why })
      }
    }
  }
}

data Stretch { seconds: Few, is_missed: Bool, loses_counts: Bool }

test "a service is healthy only if at least half of its window's responses were counted" (
  stretches: List<Stretch>,
) {
  // The service gives one fast response each second.
  var gauge = Gauge(20s), second = 0, total = 1_000_000_000, has_lost = false
  for stretch in stretches {
    second += stretch.seconds + 1
    total += stretch.seconds + 1
    if stretch.loses_counts { (total, has_lost) = (total - 1000, true) }

    answer: Answer = if stretch.is_missed { :silent("down") } else { counted(total, 0) }
    reading = gauge.read_alone(service_named("catalog"), answer, at_second(second)) else continue
    if reading.verdict is :healthy(told) {
      expect told.total * 2.0 >= (at_second(second) - reading.since).float_seconds()
    } else {
      expect has_lost or answer is :silent(_)
    }
  }
}

// Returns the answer for a page that has these workers' series, each with its total and slow count.
fn listing(workers: [(Str, Int, Int)]) -> Answer {
  var page = ""
  for (name, total, slow) in workers {
    page.add("seconds_bucket\{worker=\"{name}\",le=\"0.25\"} {total - slow}\n")
    page.add("seconds_bucket\{worker=\"{name}\",le=\"+Inf\"} {total}\n")
  }

  if histogram.read(page, "seconds", 0.25) is some(found) { :counted(found) } else { no_histogram }
}

test "a series that's missing for one poll doesn't bring its past into the window" {
  idle = ("b", 9000, 900)
  pages = [listing([("a", 0, 0), idle]), listing([("a", 100, 0)]), listing([("a", 200, 0), idle])]
  expect verdict_after(pages) == :healthy(Counts { total: 200.0, slow: 0.0 })
}

test "a slow service goes on struggling while its workers restart in turn" {
  var gauge = Gauge(1s)
  var workers: [(Str, Int, Int); 4] = [("a", 0, 0), ("b", 0, 0), ("c", 0, 0), ("d", 0, 0)]
  for poll in 1..=40 {
    for at, edit worker in workers {
      if poll >= 10 and poll % 4 == at { worker = (worker.0, 0, 0) }
      worker = (worker.0, worker.1 + 100, worker.2 + 40)
    }

    now = at_second(0) + 250ms * poll
    verdict = gauge.read_alone(service_named("catalog"), listing(workers), now)?.verdict
    if poll >= 5 { expect verdict is some(:slow(_)) }
    if poll >= 13 { expect verdict == :slow(tally_of(1200, 480)) }
  }
}

test "a sound service stays healthy when a fast worker restarts" {
  var gauge = Gauge(1s)
  for poll in 1..=30 {
    fast = 50 * if poll < 20 { poll } else { poll - 19 }
    page = listing([("busy", 1000 * poll, 45 * poll), ("fast", fast, 0)])
    now = at_second(0) + 250ms * poll
    verdict = gauge.read_alone(service_named("catalog"), page, now)?.verdict
    total = if 20 <= poll < 24 { 4150 } else { 4200 }
    if poll >= 5 { expect verdict == :healthy(tally_of(total, 180)) }
  }
}

data Worker { fast: Few, slow: Few, is_listed: Bool }

test "a window counts just what each series added between two pages that both list it" (
  polls: List<[Worker; 3]>,
) {
  var gauge = Gauge(10s)
  var counts: [(Str, Int, Int); 3] = [("a", 9000, 900), ("b", 500, 0), ("c", 3, 3)]
  for poll, workers in polls {
    var listed = List<(Str, Int, Int)>(), added: Counts? = none
    for at, worker in workers {
      counts[at].1 += Int(worker.fast) + worker.slow
      counts[at].2 += worker.slow
      if not worker.is_listed { continue }

      listed.push(counts[at])
      if poll > 0 and polls[poll - 1][at].is_listed {
        so_far = added else Counts {}
        added = Counts {
          total: so_far.total + F64(Int(worker.fast) + worker.slow),
          slow: so_far.slow + F64(worker.slow),
        }
      }
    }

    reading = gauge.read_alone(service_named("catalog"), listing(listed), at_second(10 * poll))
    if reading is some(latest) and latest.since == at_second(10 * (poll - 1)) {
      expect added == if latest.verdict is :healthy(told) | :slow(told) { some(told) } else { none }
    } else if added is not none {
      panic("two pages in a row make a window")
    }
  }
}

// What a worker does between two polls.
type Shift = idles | serves(fast: Few, slow: Few) | restarts(fast: Few, slow: Few)

// Returns the workers as each poll finds them.
fn pages_through(polls: [[Shift; 4]]) -> List<[(Str, Int, Int); 4]> {
  var workers: [(Str, Int, Int); 4] = [("a", 9000, 900), ("b", 500, 0), ("c", 3, 3), ("d", 0, 0)]
  var pages = List.filled(1, workers)
  for shifts in polls {
    for at, edit worker in workers {
      match shifts[at] {
        :idles => {}
        :serves(fast, slow) => worker = (worker.0, worker.1 + fast + slow, worker.2 + slow)
        :restarts(fast, slow) => worker = (worker.0, Int(fast) + slow, slow)
      }
    }

    pages.push(workers)
  }

  pages
}

test "whichever series restart, each adds just what it would on a page of its own" (
  polls: List<[Shift; 4]>,
) {
  var together = Gauge(30s), apart = List.filled(4, Gauge(30s))
  for poll, workers in pages_through(polls) {
    now = at_second(10 * poll)
    var sum = Counts {}
    for at, worker in workers {
      alone = apart[at].record(listing([worker]), now)
      sum.add(alone?.counts() else Counts {})
    }

    whole = together.record(listing(workers), now)
    expect (whole?.counts() else Counts {}) == sum
  }
}

test "the time between two polls is unknown just if half of the series that changed went down" (
  polls: List<[Shift; 4]>,
) {
  var gauge = Gauge(10s)
  pages = pages_through(polls)
  for poll, workers in pages {
    finding = gauge.record(listing(workers), at_second(10 * poll))
    if poll == 0 { continue }

    var changed = 0, down = 0
    for at, (_, total, slow) in workers {
      (_, total_before, slow_before) = pages[poll - 1][at]
      if (total, slow) != (total_before, slow_before) { changed += 1 }
      if slow < slow_before or total - slow < total_before - slow_before { down += 1 }
    }

    if down > 0 and down * 2 >= changed {
      expect finding?.condition is some(:patchy(_))
    } else {
      expect finding?.condition is some(:measured(_))
    }
  }
}
