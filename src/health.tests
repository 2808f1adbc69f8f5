import ./helpers { at_second, service_named }

fn counted(total: Int, slow: Int) -> Answer {
  :counted(Counts { total: F64(total), slow: F64(slow) })
}

// Records an answer every ten seconds with a window of twenty, and returns the last reading.
fn reading_after(answers: [Answer]) -> Reading? {
  var gauge = Gauge(20s), reading: Reading? = none
  for poll, answer in answers {
    reading = gauge.record(service_named("catalog"), answer, at_second(10 * poll))
  }

  reading
}

fn verdict_after(answers: [Answer]) -> Verdict? { reading_after(answers)?.verdict }

test "only the latest whole window is judged" {
  expect reading_after([counted(9000, 9000), counted(9100, 9100)]) is none
  expect reading_after([counted(0, 0), counted(900, 900), counted(1000, 901), counted(1100, 902)])
    == Reading { verdict: :healthy(Counts { total: 200.0, slow: 2.0 }), since: at_second(10) }
}

test "a service struggles once it's over the limit, and not at it" {
  expect verdict_after([counted(0, 0), counted(0, 0), counted(1000, 50)]) is some(:healthy(_))
  expect verdict_after([counted(0, 0), counted(0, 0), counted(1000, 51)]) is some(:slow(_))
}

test "a few slow responses in a quiet window aren't a struggle, but more of them are" {
  expect verdict_after([counted(0, 0), counted(0, 0), counted(each(0, 5), 0)]) is some(:healthy(_))
  expect verdict_after([counted(0, 0), counted(0, 0), counted(5, 5)]) is some(:healthy(_))
  expect verdict_after([counted(0, 0), counted(0, 0), counted(6, 6)]) is some(:slow(_))
}

test "a restart of the service neither hides a struggle nor makes one up" {
  expect verdict_after([counted(9000, 0), counted(9100, 50), counted(10, 0)]) is some(:slow(_))
  expect verdict_after([counted(9000, 900), counted(9100, 900), counted(8000, 800)])
    is some(:healthy(_))
}

test "a missed poll gives no verdict, and loses no counts" {
  missed = Answer.silent("timed out")
  expect verdict_after([counted(0, 0), counted(0, 0), counted(0, 0), missed]) is none
  expect verdict_after([counted(0, 0), missed, counted(100, 50)]) is some(:slow(_))
}

test "a service has to be silent for a whole window to count as struggling" {
  (silent, unreadable) = (Answer.silent("down"), Answer.unreadable("404"))
  expect verdict_after([silent, silent]) is none
  expect verdict_after([silent, silent, silent]) == :silent("down")
  expect verdict_after([unreadable, unreadable, silent]) is some(:unreadable(_))
  expect verdict_after([silent, silent, counted(0, 0), silent]) is none
}

test "measuring starts again after an outage" {
  silent = Answer.silent("down")
  expect verdict_after([counted(0, 0), silent, silent, silent, counted(100, 100)]) is none
}

test "a histogram that appears counts from nothing" {
  expect verdict_after([:absent, :absent, :absent]) == :absent
  expect verdict_after([:absent, :absent, counted(100, 50)]) is some(:slow(_))
}
