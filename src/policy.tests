import ./entries { Entry }
import ./features { Features }
import ./fleet { Fleet }
import ./gauge { Finding }
import ./health { Reading, Verdict }
import ./helpers {
  Edit, at_second, board_of, one_series, replica_named, service_named, shop_rows, table_of,
}
import ./histogram { Counts }
import ./probe { Answer, Probe }

const healthy = Verdict.healthy(Counts { total: 600.0, slow: 0.0 })
const slow = Verdict.slow(Counts { total: 600.0, slow: 90.0 })

// A dimmer with the default settings, whose switches were first seen at second 0.
type Rig {
  board: Board,
  seen: Observations,
  setup: Config,
  second: Int = 0,
  reasons: List<Text> = [],
}

fn Rig.new(off: [Text]) -> Rig {
  var board = board_of(shop_rows), seen = Observations()
  board.dim(off, "")
  _ = board.take_entries()
  seen.note_switches(board, at_second(0))
  Rig {
    board,
    seen,
    setup: Config { services: [service_named("catalog"), service_named("stock")] },
  }
}

// Gives these verdicts five seconds later, and returns the entries since the last poll.
fn Rig.poll(edit self, catalog: Verdict, stock: Verdict) -> List<Entry> {
  @second += 5
  now = at_second(@second)
  @seen.note_reading("catalog", Reading { verdict: catalog, since: now - @setup.window })
  @seen.note_reading("stock", Reading { verdict: stock, since: now - @setup.window })
  loop {
    @seen.note_watched(@board)
    @seen.note_switches(@board, now)
    if not step(edit @board, @seen, @setup, now) { return @board.take_entries() }
  }
}

// Polls up to `end`, and returns what happened and when.
fn Rig.run(edit self, end: Int, catalog: Verdict, stock: Verdict = healthy) -> Text {
  var events = List<Text>()
  while @second < end {
    for entry in @poll(catalog, stock) {
      events.push("{@second} {entry.subject} {entry.event.name}")
      @reasons.push(entry.reason)
    }
  }

  events.join(", ")
}

test "healthy services, and those that can't be measured, cost no features" {
  var rig = Rig([])
  expect rig.run(600, each(healthy, :patchy, :absent, :unreadable("404"))) == ""
}

test "each step is measured before the next, until nothing is left" {
  var rig = Rig([])
  expect rig.run(600, each(slow, :silent("down")))
    == "45 reviews off, 90 recommendations off, 90 bundles off"
}

test "the journal gives the counts, the load and the value" {
  var rig = Rig([])
  _ = rig.run(45, slow)
  expect rig.reasons == [
    "catalog is struggling (90 of 600 responses took over 0.25s, and the limit is 5%); "
      + "a load of 25 out of 100 goes, for a value of 5, the cheapest way to shed 20%",
  ]
}

test "the journal says when all that may go is less than a step's relief" {
  var rig = Rig([])
  rig.setup.services[1].relief_percent = 21
  _ = rig.run(45, healthy, slow)
  expect rig.reasons[0].ends_with(
    "a load of 20 out of 100 goes, for a value of 20, and nothing else may go"
  )
}

test "two services are relieved at once" {
  var rig = Rig([])
  expect rig.run(45, slow, slow) == "45 reviews off, 45 stock-badges off"
}

test "features come back one at a time, the most valuable first and after their needs" {
  var rig = Rig(["recommendations", "reviews"])
  expect rig.run(600, healthy)
    == "60 recommendations on, 180 recommendations kept, "
      + "180 bundles on, 300 bundles kept, 300 reviews on, 420 reviews kept"
}

test "of two features of equal value, the first by name is tried first" {
  var rig = Rig(["reviews", "bundles"])
  rig.board.adopt(table_of("reviews,optional,5,,25,\nbundles,optional,5,,10,"))
  _ = rig.board.take_entries()
  expect rig.run(60, healthy) == "60 bundles on"
}

test "the journal doesn't call a choice the cheapest if the search stopped early" {
  chosen = Relief { names: ["reviews"], value: 5, load: 25, load_before: 100, is_cheapest: false }
  expect justify(chosen, service_named("catalog")).ends_with("the cheapest way found to shed 20%")
}

test "a trial fails at once, costs nothing else, and doubles the wait" {
  var rig = Rig(["reviews"])
  expect rig.run(60, healthy) == "60 reviews on"
  expect rig.run(100, slow) == "65 reviews off"
  expect rig.run(185, healthy) == "185 reviews on"
  expect rig.run(190, slow) == "190 reviews off"
  expect rig.run(430, healthy) == "430 reviews on"
}

test "a struggle elsewhere neither delays nor fails a trial" {
  var rig = Rig(["reviews"])
  expect rig.run(600, healthy, slow) == "45 stock-badges off, 60 reviews on, 180 reviews kept"
}

test "no trial begins or passes without counts" {
  var rig = Rig(["reviews"])
  expect rig.run(100, each(Verdict.patchy, :unreadable("404"))) == ""
  expect rig.run(105, :absent) == "105 reviews on"
  expect rig.run(300, each(Verdict.absent, :patchy, :unreadable("404"))) == "225 reviews off"
}

test "a person's switch is measured too" {
  var rig = Rig([])
  _ = rig.run(100, healthy)
  rig.board.pin("reviews", false, "")
  _ = rig.board.take_entries()
  expect rig.run(150, slow) == "150 recommendations off, 150 bundles off"
}

test "a feature's leaving the table is measured too" {
  var rig = Rig([])
  _ = rig.run(100, healthy)
  rig.board.adopt(table_of(shop_rows.replace("reviews,optional,5,,25,\n", "")))
  expect rig.run(150, slow) == "105 reviews removed, 150 recommendations off, 150 bundles off"
}

test "a switch is measured at a service that a later edit says it leans on" {
  var rig = Rig([])
  _ = rig.run(100, healthy)
  expect rig.run(105, slow) == "105 reviews off"
  rig.board.adopt(table_of(shop_rows.replace("5,,25,", "5,,25,50")))
  expect rig.run(150, healthy, slow) == "150 stock-badges off"
}

test "a trial that's shorter than its measuring waits for a settled window" {
  var rig = Rig(["reviews"])
  rig.setup.trial = 5s
  expect rig.run(600, healthy) == "60 reviews on, 105 reviews kept"
}

// A new run goes by the saved table for as long as a pin holds up the new one.
test "a trial fails if it leans on a service that's no longer polled" {
  var rig = Rig(["reviews"])
  expect rig.run(60, healthy) == "60 reviews on"
  rig.setup.services = [service_named("stock")]
  expect rig.run(180, healthy) == "180 reviews off"
  expect rig.reasons[1].starts_with("its trial failed, since catalog isn't in dimmer.json; ")
}

// ## A trial's replicas

const sound = gauge.Condition.measured(Counts { total: 300.0, slow: 0.0 })
const dead = gauge.Condition.silent("down")

// Lists two sound replicas of the catalog, and these, and then polls up to `end`.
fn Rig.run_with(edit self, end: Int, others: [(Str, gauge.Condition?)]) -> Text {
  listed: List<(Str, gauge.Condition?)> = [("a", sound), ("b", sound)]
  @seen.note_replicas("catalog", (listed + others).map(((name, found)) => {
    replica_named(name, found.map(condition => Finding { condition, since: at_second(@second) }))
  }))

  @run(end, healthy)
}

test "a trial waits for a replica that it saw measured, and fails if that falls silent" {
  var rig = Rig(["reviews"])
  expect rig.run_with(60, [("c", sound)]) == "60 reviews on"
  expect rig.run_with(each(65, 200), [("c", none)]) == ""
  expect rig.run_with(205, [("c", dead)]).contains("reviews off")
  expect rig.reasons[1]
    == "its trial failed, since catalog/c fell silent (down), leaving catalog with 2 of 3 replicas "
      + "measured (0 of 600 responses took over 0.25s, and the limit is 5%) and c silent; "
      + "its wait is now 120s"
}

test "a trial fails as soon as such a replica has given no counts for a window, whatever it answers" {
  var rig = Rig(["reviews"])
  (found, why) = each(
    (gauge.Condition.absent, "it has no histogram named seconds"),
    (gauge.Condition.unreadable("404"), "404"),
  )

  expect rig.run_with(60, [("c", sound)]) == "60 reviews on"
  expect rig.run_with(100, [("c", found)]) == "65 reviews off"
  expect rig.reasons[1].starts_with(
    "its trial failed, since catalog/c gave no counts for a whole window ({why}), leaving catalog"
  )
}

test "a trial passes once a pending replica is measured again, or has left the list" {
  var rig = Rig(["reviews"])
  expect rig.run_with(170, [("c", sound)]) == "60 reviews on"
  expect rig.run_with(200, [("c", none)]) == ""
  expect rig.run_with(205, if each(true, false) { [("c", sound)] } else { [] })
    == "205 reviews kept"
}

test "a replica that isn't measured during a trial holds up nothing" {
  var rig = Rig(["reviews"])
  expect rig.run_with(55, [("c", sound)]) == ""
  expect rig.run_with(100, [("c", each(none, some(dead)))]) == "60 reviews on"
  expect rig.run_with(180, [("c", each(none, some(dead))), ("new", none)]) == "180 reviews kept"
}

test "a replica that recovers during a trial counts from then on, even after leaving the list" {
  var rig = Rig(["reviews"])
  expect rig.run_with(100, [("c", dead)]) == "60 reviews on"
  expect rig.run_with(105, [("c", sound)]) == ""
  expect rig.run_with(110, if each(true, false) { [("c", none)] } else { [] }) == ""
  expect rig.run_with(115, [("c", dead)]) == "115 reviews off"
}

test "a replica that failed one trial doesn't fail the next" {
  var rig = Rig(["reviews", "bundles"])
  expect rig.run_with(60, [("c", sound)]) == "60 bundles on"
  expect rig.run_with(230, [("c", dead)])
    == "65 bundles off, 110 reviews on, 230 reviews kept, 230 bundles on"
}

test "a replica of a service that the feature doesn't lean on has no say in its trial" {
  var rig = Rig(["stock-badges"])
  expect rig.run_with(100, [("c", sound)]) == "60 stock-badges on"
  expect rig.run_with(180, [("c", each(none, some(dead)))]) == "180 stock-badges kept"
}

// What a replica does at one poll. It has served 100 more responses, even if it doesn't tell.
table Turn     | slow: F64 {
  fast         | 0.0
  a_bit_slow   | 12.0
  very_slow    | 40.0
  missed       | 0.0
  no_histogram | 0.0
}

// Reviews have waited long enough all through, so each poll shows whether their trial could begin.
test "a trial is held back just while pending replicas' last responses would be over the limit" (
  polls: List<[Turn; 3]>,
) {
  var rig = Rig(["reviews"])
  catalog = service_named("catalog")
  probes = ["a", "b", "c"].map(name => {
    Probe { replica: replica_named(name, none).id, url: "http://shop/{name}" }
  })

  var fleet = Fleet(catalog, 10s, probes), totals = [Counts {}; 3], last_added = [Counts {}; 3]
  for poll, turns in polls {
    now = at_second(60 + 5 * poll)
    var supposed = Counts {}
    for at, turn in turns {
      totals[at].add(Counts { total: 100.0, slow: turn.slow })
      answer: Answer = match turn {
        :missed => :silent("down")
        :no_histogram => helpers.no_histogram
        else => one_series(totals[at])
      }

      fleet.record(probes[at].replica, answer, now)
      match fleet.replicas()[at].finding?.condition {
        some(:measured(counts) | :patchy(counts)) => last_added[at] = counts
        some(_) => continue
        none => {}
      }

      supposed.add(last_added[at])
    }

    reading = health.judge(catalog, fleet.replicas())
    rig.seen.note_reading("catalog", reading)
    rig.seen.note_replicas("catalog", fleet.replicas())
    rig.seen.note_switches(rig.board, now)
    expect (next_trial(rig.board, rig.seen, rig.setup, now) == "reviews")
      == (reading?.verdict is some(:healthy(_) | :absent)
        and supposed.slow * 20.0 <= supposed.total)
  }
}

// ## Whole histories
// The claims are each about one step. These tests time a whole history by its journal alone.

table Subject     | feature: Str {
  recommendations | "recommendations"
  bundles         | "bundles"
  reviews         | "reviews"
  badges          | "stock-badges"
}

type Polls = Int where 1 <= it <= 12
type Condition = calm | catalog_slow | stock_slow | both_slow | unreadable

type Happening =
  | polls(Polls, Condition)
  | pin(Subject, Bool)
  | unpin(Subject)
  | edit_table(Edit)
  | restart

type History = List<Happening> where it.size <= 24

// What somebody who reads the journal knows.
type Auditor {
  switched: Map<Text, Int> = Map(),  // The second of each feature's last switch.
  // The same, of any that leaned on each service.
  disturbed: Map<Text, Int> = Map(),
  failures: Map<Text, Int> = Map(),  // How many trials each has failed since it passed one.
  trial: Text? = none,
}

fn Auditor.note(edit self, entry: Entry, table: Features, second: Int) {
  if @trial == entry.subject { @trial = none }
  if entry.event is not :on | :off | :removed { return }

  @switched[entry.subject] = second
  feature = table.get(entry.subject) else return
  for service, _ in feature.loads { @disturbed[service] = second }
}

// The history's timings are 5s to settle, a window of 10s, a first wait of 10s and a trial of 20s.
fn Auditor.is_measured(self, service: Str, table: Features, second: Int) -> Bool {
  second - (@disturbed.get(service) else 0) >= 15
    and table.all(
      (name, feature) => not feature.loads.has(service)
        or second - (@switched.get(name) else 0) >= 15
    )
}

// Checks the entries that the dimmer itself made at one poll.
fn Auditor.audit(edit self, entries: [Entry], table: Features, second: Int) {
  var step_reason = ""
  for entry in entries {
    name = entry.subject
    stood = second - (@switched.get(name) else 0)
    if entry.event is :on {
      expect @trial is none and stood >= 10 * 2.pow(@failures.get(name) else 0)
    } else if entry.event is :kept {
      expect @trial == name and stood >= 20
      expect table[name].loads.all((service, _) => @is_measured(service, table, second))
      @failures.swap_remove(name)
    } else if entry.reason.starts_with("its trial failed") {
      expect @trial == name
      @failures.increment(name)
    } else if entry.reason.cut_text(" is struggling") is (service, some(_))
        and entry.reason != step_reason {
      expect table[name].loads.has(service) and @is_measured(service, table, second)
      step_reason = entry.reason
    }

    @note(entry, table, second)
    if entry.event is :on { @trial = name }
  }
}

// Returns the dimmer as a history leaves it, having audited every poll.
fn audited(history: History) -> Rig {
  var rig = Rig(["reviews", "stock-badges"]), auditor = Auditor {}
  rig.setup = Config { ..rig.setup, settle: 5s, window: 10s, first_wait: 10s, trial: 20s }
  var catalog = healthy, stock = healthy, latest = table_of(shop_rows)
  for happening in history {
    table_before = copy rig.board.features
    var polls = 1
    match happening {
      :polls(count, condition) => {
        polls = count
        (catalog, stock) = match condition {
          :calm => (healthy, healthy)
          :catalog_slow => (slow, healthy)
          :stock_slow => (healthy, slow)
          :both_slow => (slow, slow)
          :unreadable => (Verdict.unreadable("404"), healthy)
        }
      }
      :pin(subject, is_on) => rig.board.pin(subject.feature, is_on, "") catch _ {}
      :unpin(subject) => rig.board.unpin(subject.feature, "") catch _ {}
      :edit_table(change) => latest = table_of(change.rows())
      :restart => rig.seen = Observations()
    }

    rig.board.adopt(latest) catch _ {}
    for entry in rig.board.take_entries() { auditor.note(entry, table_before, rig.second) }
    for _ in 0..polls {
      entries = rig.poll(catalog, stock)
      auditor.audit(entries, rig.board.features, rig.second)
    }
  }

  rig
}

test "whatever has happened, a long calm brings back all that's free to come" (history: History) {
  var rig = audited(history)
  longest = rig.board.waits.values().max() else 10s
  _ = rig.run(rig.second + longest.seconds() + 150, healthy)

  board = rig.board
  expect board.trial is none
  for name, feature in board.features {
    expect board.is_on(name)
      or board.pinned.has(name)
      or feature.needs.any(need => not board.is_on(need))
  }
}

test "whatever has happened, a long struggle takes all that's free to go" (history: History) {
  var rig = audited(history)
  _ = rig.run(rig.second + 100, slow, slow)

  board = rig.board
  for name, feature in board.features {
    is_needed = board.features.any((other, its) => board.is_on(other) and its.needs.has(name))
    expect not board.is_on(name)
      or feature.is_required
      or board.soon_required.has(name)
      or board.pinned.has(name)
      or is_needed
  }
}
