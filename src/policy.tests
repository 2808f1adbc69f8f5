import ./health { Reading, Verdict }
import ./helpers { at_second, board_of, service_named, shop_rows, table_of }
import ./histogram { Counts }

const healthy = Verdict.healthy(Counts { total: 600.0, slow: 0.0 })
const slow = Verdict.slow(Counts { total: 600.0, slow: 90.0 })

// A dimmer with the default settings, whose switches were first seen at second 0.
type Rig {
  board: Board,
  seen: Observations,
  setup: Config,
  second: Int = 0,
  reasons: List<Text> = [],
}

fn Rig.new(off: [Text]) -> Rig {
  var board = board_of(shop_rows), seen = Observations()
  board.dim(off, "")
  _ = board.take_entries()
  seen.note_switches(board, at_second(0))
  Rig {
    board,
    seen,
    setup: Config { services: [service_named("catalog"), service_named("stock")] },
  }
}

// Gives these verdicts every five seconds up to `end`, and returns what happened and when.
fn Rig.run(edit self, end: Int, catalog: Verdict, stock: Verdict = healthy) -> Text {
  var events = List<Text>()
  while @second < end {
    @second += 5
    now = at_second(@second)
    @seen.note_reading("catalog", Reading { verdict: catalog, since: now - 30s })
    @seen.note_reading("stock", Reading { verdict: stock, since: now - 30s })
    loop {
      @seen.note_switches(@board, now)
      if not step(edit @board, @seen, @setup, now) { break }
    }

    for entry in @board.take_entries() {
      events.push("{@second} {entry.subject} {entry.event.name}")
      @reasons.push(entry.reason)
    }
  }

  events.join(", ")
}

test "healthy services, and those that can't be measured, cost no features" {
  var rig = Rig([])
  expect rig.run(600, each(healthy, :absent, :unreadable("404"))) == ""
}

test "each step is measured before the next, until nothing is left" {
  var rig = Rig([])
  expect rig.run(600, each(slow, :silent("down")))
    == "45 reviews off, 90 recommendations off, 90 bundles off"
}

test "the journal gives the counts, the load and the value" {
  var rig = Rig([])
  _ = rig.run(45, slow)
  expect rig.reasons == [
    "catalog is struggling (90 of 600 responses took over 0.25s, and the limit is 5%); "
      + "a load of 25 out of 100 goes, for a value of 5, the cheapest way to shed 20%",
  ]
}

test "two services are relieved at once" {
  var rig = Rig([])
  expect rig.run(45, slow, slow) == "45 reviews off, 45 stock-badges off"
}

test "features come back one at a time, the most valuable first and after their needs" {
  var rig = Rig(["recommendations", "reviews"])
  expect rig.run(600, healthy)
    == "60 recommendations on, 180 recommendations kept, "
      + "180 bundles on, 300 bundles kept, 300 reviews on, 420 reviews kept"
}

test "a trial fails at once, costs nothing else, and doubles the wait" {
  var rig = Rig(["reviews"])
  expect rig.run(60, healthy) == "60 reviews on"
  expect rig.run(100, slow) == "65 reviews off"
  expect rig.run(185, healthy) == "185 reviews on"
  expect rig.run(190, slow) == "190 reviews off"
  expect rig.run(430, healthy) == "430 reviews on"
}

test "a struggle elsewhere neither delays nor fails a trial" {
  var rig = Rig(["reviews"])
  expect rig.run(600, healthy, slow) == "45 stock-badges off, 60 reviews on, 180 reviews kept"
}

test "no trial begins or passes without counts" {
  var rig = Rig(["reviews"])
  expect rig.run(100, :unreadable("404")) == ""
  expect rig.run(105, :absent) == "105 reviews on"
  expect rig.run(300, each(Verdict.absent, :unreadable("404"))) == "225 reviews off"
}

test "a person's switch is measured too" {
  var rig = Rig([])
  _ = rig.run(100, healthy)
  rig.board.pin("reviews", false, "")
  _ = rig.board.take_entries()
  expect rig.run(150, slow) == "150 recommendations off, 150 bundles off"
}

test "a feature's leaving the table is measured too" {
  var rig = Rig([])
  _ = rig.run(100, healthy)
  rig.board.adopt(table_of(shop_rows.replace("reviews,optional,5,,25,\n", "")))
  expect rig.run(150, slow) == "105 reviews removed, 150 recommendations off, 150 bundles off"
}

test "a switch is measured at a service that a later edit says it leans on" {
  var rig = Rig([])
  _ = rig.run(100, healthy)
  expect rig.run(105, slow) == "105 reviews off"
  rig.board.adopt(table_of(shop_rows.replace("5,,25,", "5,,25,50")))
  expect rig.run(150, healthy, slow) == "150 stock-badges off"
}

test "a trial that's shorter than its measuring waits for a settled window" {
  var rig = Rig(["reviews"])
  rig.setup.trial = 5s
  expect rig.run(600, healthy) == "60 reviews on, 105 reviews kept"
}

// A new run goes by the saved table for as long as a pin holds up the new one.
test "a trial fails if it leans on a service that's no longer polled" {
  var rig = Rig(["reviews"])
  expect rig.run(60, healthy) == "60 reviews on"
  rig.setup.services = [service_named("stock")]
  expect rig.run(180, healthy) == "180 reviews off"
}
