// These tests run the real main on a simulated machine.
import json
import server/scenarios {
  CommandResult, Peers, check_all_or_nothing, check_concurrent, move_clock, read_file, remove_file,
  run_command, set_peer, set_peer_behavior, start_command, wait, write_file,
}
import sim
import ./scenes/shop { Fault, Shop, shop_table, trade_for, waiting_table }
import ./scenes/shop_config {
  Listing, ServiceSettings, Settings, catalog_replicas, list_replicas, shop_settings,
  with_catalog_at, with_replicas, write_settings,
}
import ./scenes/shop_folder {
  EarlierBoard, Loss, dim_reviews, events, is_refusal, journal, later_events, lose_switches,
  status_of, switches, write_earlier_state, write_last_rows,
}

with scenarios
with Peers = Shop {}

pub fn in_shop(scene: fn()) {
  settings = json.encode(shop_settings())
  files: [(Str, [u8])] = [("features.csv", shop_table), ("dimmer.json", settings)]
  scenarios.run(main, autostart: false, files: files, scene)
}

test "check asks every service at once" {
  in_shop(() => {
    set_peer("catalog", :slow(4s))
    set_peer("stock", :slow(4s))
    began = Clock.monotonic()
    expect run_command("check") == CommandResult {
      stdout: """
        features.csv has 5 features
        catalog: 0 of 1000 responses have been slow
        stock: 0 of 1000 responses have been slow

        """,
    }

    expect Clock.monotonic() - began < 5s
  })
}

test "check tells a service that's silent from one that can't be read" (fault: Fault) {
  in_shop(() => {
    set_peer_behavior("stock", fault.behavior)
    checked = run_command("check")
    expect checked.exit_code == 1 and checked.stdout.contains("stock: {fault.finding}")
  })
}

// Returns what check says of a folder whose settings have this mistake.
fn complaint(correct: Str, mistaken: Str) -> Text {
  write_file("other/features.csv", shop_table)
  write_file("other/dimmer.json", json.encode(shop_settings()).replace(correct, mistaken))
  checked = run_command("-C other check")
  expect checked.exit_code == 1 and checked.stdout == ""
  checked.stderr
}

test "check says what's wrong with the files" {
  in_shop(() => {
    expect complaint(`"stock"`, `"stok"`).contains("a load on stock, which isn't in dimmer.json")
    expect complaint(`"stock"`, `"catalog"`).contains("two services have the same name")
    expect complaint("http:", "ftp:").contains("has to be an http or https address")
    expect complaint(`"services"`, `"poll_seconds": 0, "services"`).contains("more than 0")
    expect complaint(`"services"`, `"pol_seconds": 1, "services"`).contains("pol_seconds")

    write_file("features.csv", "feature,kind,value,needs\na,optional,1,b\n")
    expect run_command("check").stderr
      == "dimmer: features.csv: a needs b, which isn't in the table\n"
  })
}

test "check refuses a table whose needs form a circle" {
  in_shop(() => {
    write_file("features.csv", shop_table.replace("optional,30,,", "optional,30,bundles,"))
    expect is_refusal(run_command("check"), "circle")
  })
}

test "a pin reaches checkout's file, the status and the journal" {
  in_shop(() => {
    expect run_command("status").stderr == "dimmer: there are no switches here yet\n"
    expect run_command("pin recommendations off --why 'bad\ndata'") == CommandResult {}
    expect run_command("status").stdout == """
      basket           on   required
      recommendations  off  pinned
      bundles          off  dimmed
      reviews          on   optional
      stock-badges     on   optional

      """

    expect not switches()["bundles"] and switches()["reviews"]

    expect run_command("unpin recommendations") == CommandResult {}
    expect journal() == [
      "recommendations off: a person's choice (bad data)",
      "bundles off: it can't be on without recommendations",
      "recommendations pinned: a person's choice (bad data)",
      "recommendations unpinned: a person's choice",
    ]
  })
}

test "a pin that's refused changes nothing" {
  in_shop(() => {
    expect run_command("pin basket off")
      == CommandResult { exit_code: 1, stderr: "dimmer: basket is required, so it's always on\n" }
    expect run_command("pin reviews sideways").exit_code == 2
    expect read_file("state/switches.json") is none and read_file("state/journal.log") is none
  })
}

test "a feature on trial has to be pinned on before one that needs it, and that ends the trial" {
  in_shop(() => {
    write_earlier_state(EarlierBoard {
      off: ["bundles", "reviews"],
      trial: "recommendations",
      waits: Map.of_pairs([("reviews", 240)]),
    })

    on_trial = """
      basket           on   required
      recommendations  on   on trial
      bundles          off  dimmed
      reviews          off  dimmed, with its wait lengthened to 240s

      """
    expect run_command("status") == CommandResult { stdout: on_trial }
    expect is_refusal(run_command("pin bundles on"), "recommendations")
    expect run_command("pin recommendations on") == CommandResult {}
    expect run_command("status") == CommandResult { stdout: on_trial.replace("on trial", "pinned") }
  })
}

test "neither a required feature, nor one that a pinned one needs, can be pinned off" {
  in_shop(() => {
    write_earlier_state(EarlierBoard { pinned: ["bundles"] })
    expect is_refusal(run_command("pin recommendations off"), "bundles")
    expect is_refusal(run_command("pin basket off"), "required")
  })
}

test "a damaged file of switches is reported and left alone" {
  in_shop(() => {
    damaged = each(`{`, `{"switches": {"basket": tr`)
    write_file("state/switches.json", damaged)
    expect is_refusal(run_command("pin reviews off"), "switches.json is damaged")
    expect read_file("state/switches.json") == damaged
  })
}

table Concurrent | arguments: Str {
  pin_on         | "pin bundles on"
  pin_off        | "pin recommendations off"
  status         | "status"
}

test "two commands at once act as if one ran after the other" (
  first: Concurrent,
  second: Concurrent,
) {
  in_shop(() => check_concurrent(first.arguments, second.arguments, reads: ["status"]))
}

test "whatever fails, a pin happens completely or not at all" {
  in_shop(() => check_all_or_nothing("pin recommendations off", reads: ["status"]))
}

// Leaves bundles off and these features pinned, and then edits the table's last rows.
fn edit_with_pins(pinned: [Text], rows: Str) {
  write_earlier_state(EarlierBoard { off: ["bundles"], pinned })
  write_last_rows(rows)
}

fn status_with(reviews: Str, last_line: Str) -> CommandResult {
  CommandResult {
    stdout: """
      basket           on   required
      recommendations  on   optional
      bundles          off  pinned
      reviews          on   {reviews}
      {last_line}
      """,
  }
}

test "status names the pins that an edit waits for, in the order of its rows" {
  in_shop(() => {
    edit_with_pins(["bundles"], "reviews,optional,5,,25")
    expect run_command("status")
      == status_with("optional", "features.csv is waiting: unpin bundles\n")

    edit_with_pins(["reviews", "bundles"], "bundles,required,10,recommendations,10")
    expect run_command("status")
      == status_with("pinned", "features.csv is waiting: unpin bundles, reviews\n")
    expect run_command("unpin reviews") == CommandResult {}
    expect run_command("status")
      == status_with("optional", "features.csv is waiting: unpin bundles\n")

    edit_with_pins(
      ["reviews", "bundles"],
      "bundles,optional,10,recommendations,10\nreviews,optional,5,bundles,25",
    )
    expect run_command("status")
      == status_with("pinned", "features.csv is waiting: unpin reviews\n")
  })
}

test "status says nothing of a table that moves no pin, has a mistake or is missing" {
  in_shop(() => {
    edit_with_pins(["reviews", "bundles"], "bundles,optional,99,,10\nreviews,optional,5,,25")
    expect run_command("status") == status_with("pinned", "")

    edit_with_pins(["bundles"], "reviews,optional,5,bundles,25")
    expect run_command("status") == status_with("optional", "")

    write_file("features.csv", waiting_table.replace("load:stock", "load:stok"))
    expect run_command("status") == status_with("optional", "")

    remove_file("features.csv")
    expect run_command("status") == status_with("optional", "")
  })
}

test "status does without dimmer.json" {
  in_shop(() => {
    edit_with_pins(["bundles"], "reviews,optional,5,,25")
    if each(true, false) { remove_file("dimmer.json") } else { write_file("dimmer.json", "\{") }
    expect run_command("status")
      == status_with("optional", "features.csv is waiting: unpin bundles\n")
  })
}

test "check fails for an edit that waits, and prints nothing else" {
  in_shop(() => {
    edit_with_pins(["bundles"], "reviews,required,5,,25")
    expect run_command("check")
      == CommandResult { exit_code: 1, stderr: "dimmer: features.csv is waiting: unpin bundles\n" }

    _ = run_command("unpin bundles")
    expect run_command("check").exit_code == 0
  })
}

test "check says if it can't read the pins, and goes on to the services" {
  in_shop(() => {
    write_file("state/switches.json", "\{")
    checked = run_command("check")
    expect checked.exit_code == 0 and checked.stdout.lines().size == 3
    expect checked.stderr.starts_with("dimmer: can't tell whether features.csv is waiting: state/")
  })
}

type Subject = recommendations | bundles | reviews
type Pins = List<(Subject, Bool)> where it.size <= 3

// Each is the shop's table, with one replacement.
table Edit      | was: Str                    | now: Str {
  revalue       | "optional,10"               | "optional,99"
  remove        | "reviews,optional,5,,25,\n" | ""
  add_need      | "5,,25,"                    | "5,bundles,25,"
  make_required | "bundles,optional"          | "bundles,required"
}

test "status and check name pins just when the dimmer waits, and unpinning them ends that" (
  pins: Pins,
  change: Edit,
) {
  in_shop(() => {
    _ = run_command("pin stock-badges on")
    for (subject, is_on) in pins {
      _ = run_command("pin {subject.name} {if is_on { "on" } else { "off" }}")
    }

    write_file("features.csv", shop_table.replace(change.was, change.now))
    named = run_command("status").stdout.cut_text("features.csv is waiting: unpin ").1 else ""
    expect run_command("check").stderr.trim_prefix("dimmer: features.csv is waiting: unpin ")
      == named

    dimmer = start_command("run")
    wait(1s)
    expect dimmer.stderr().contains("unpin that first") == not named.is_empty()

    for name in named.replace(",", "").words() { expect run_command("unpin {name}").exit_code == 0 }
    wait(6s)
    expect dimmer.stderr().contains("the trouble is over") == not named.is_empty()
  })
}

test "a rush costs the cheapest feature, which fails a trial and comes back afterward" {
  in_shop(() => {
    dimmer = start_command("run")
    trade_for(2m)
    expect events() == ""

    Peers.capacity["catalog"] = 80
    trade_for(15s)
    expect events() == "reviews off"
    trade_for(90s)
    expect events() == "reviews off, reviews on, reviews off"

    Peers.capacity["catalog"] = 100
    trade_for(80s)
    expect Peers.off.keys() == ["reviews"]
    trade_for(3m)
    expect events() == "reviews off, reviews on, reviews off, reviews on, reviews kept"

    dimmer.signal(:term)
    expect dimmer.wait_for_exit(1s) == 0
    expect dimmer.stderr().count("catalog is struggling") == 2
  })
}

test "a service that hangs loses its features, and holds up no other" {
  in_shop(() => {
    dimmer = start_command("run")
    trade_for(1m)
    set_peer("stock", :stall)
    Peers.capacity["catalog"] = 80
    trade_for(15s)
    expect events() == "reviews off"
    trade_for(30s)
    expect events() == "reviews off, stock-badges off"
    expect journal()[1].contains("stock has stopped answering")

    dimmer.signal(:int)
    expect dimmer.wait_for_exit(1s) == 0
  })
}

test "a page that can't be read costs no features, and allows no trial" {
  in_shop(() => {
    _ = run_command("pin stock-badges off")
    _ = run_command("unpin stock-badges")
    set_peer_behavior("catalog", Fault.html.behavior)
    set_peer_behavior("stock", each(Fault.moved, Fault.sign_in).behavior)
    dimmer = start_command("run")
    trade_for(3m)
    expect events() == "stock-badges off, stock-badges pinned, stock-badges unpinned"
    expect dimmer.stderr().count("can't be measured") == 2
  })
}

test "a service that has gone quiet isn't judged by its last reading" {
  in_shop(() => {
    _ = run_command("pin reviews off")
    _ = run_command("unpin reviews")
    _ = start_command("run")
    trade_for(55s)  // The catalog has a settled, healthy reading, and the wait is nearly over.
    set_peer("catalog", :down)
    trade_for(20s)
    expect events() == "reviews off, reviews pinned, reviews unpinned"
  })
}

test "the dimmer works around pins that are made while it runs" {
  in_shop(() => {
    _ = start_command("run")
    expect run_command("pin bundles on").exit_code == 0
    expect run_command("pin stock-badges off").exit_code == 0
    Peers.capacity["catalog"] = 0
    trade_for(5m)
    expect Peers.off == Set.of(["reviews", "stock-badges"])

    expect run_command("unpin bundles").exit_code == 0
    trade_for(15s)
    expect Peers.off == Set.of(["recommendations", "bundles", "reviews", "stock-badges"])
  })
}

test "an edit to the table is taken up, unless it has a mistake" {
  in_shop(() => {
    dimmer = start_command("run")
    Peers.capacity["catalog"] = 80
    trade_for(1m)
    write_file("features.csv", shop_table.replace("reviews,optional", "reviews,requierd"))
    trade_for(15s)
    expect events() == "reviews off" and dimmer.stderr().contains("kind has to be")

    write_file("features.csv", shop_table.replace("reviews,optional", "reviews,required"))
    trade_for(80s)
    expect journal()[1] == "reviews on: the table now requires it"
    expect Peers.off == Set.of(["recommendations", "bundles"])
  })
}

test "a table that conflicts with a pin waits for the unpin, and the dimmer works meanwhile" {
  in_shop(() => {
    _ = run_command("pin reviews off")
    write_file("features.csv", shop_table.replace("reviews,optional", "reviews,required"))
    dimmer = start_command("run")
    Peers.capacity["stock"] = 80
    trade_for(1m)
    expect Peers.off == Set.of(["reviews", "stock-badges"])
    expect dimmer.stderr().count("so unpin that first") == 1

    _ = run_command("unpin reviews")
    trade_for(10s)
    expect Peers.off.keys() == ["stock-badges"]
  })
}

test "a feature that a waiting edit requires isn't dimmed" {
  in_shop(() => {
    _ = run_command("pin bundles off")
    _ = start_command("run")
    write_file("features.csv", waiting_table)
    trade_for(1m)
    Peers.capacity["catalog"] = 0
    trade_for(3m)
    expect events() == "bundles off, bundles pinned, recommendations off"
    expect run_command("pin reviews off").stderr.contains("reviews has to stay on")
    expect run_command("status").stdout.lines().last() == "features.csv is waiting: unpin bundles"
  })
}

test "a dimmed feature comes on for a waiting edit, and is left on if that's withdrawn" {
  in_shop(() => {
    _ = run_command("pin bundles off")
    _ = start_command("run")
    Peers.capacity["catalog"] = 80
    trade_for(1m)
    expect Peers.off.keys() == ["bundles", "reviews"]

    Peers.capacity["catalog"] = 100
    write_file("features.csv", waiting_table)
    trade_for(20s)
    expect journal()[3..]
      == ["reviews on: the table now requires it, though the rest of the edit has to wait"]

    write_file("features.csv", shop_table)
    trade_for(1m)
    expect Peers.off.keys() == ["bundles"] and journal().size == 4

    Peers.capacity["catalog"] = 80
    trade_for(15s)
    expect Peers.off.keys() == ["bundles", "reviews"]
  })
}

test "a dimmed feature whose row is deleted and put back returns off, with its wait" {
  in_shop(() => {
    var dimmer = start_command("run")
    Peers.capacity["catalog"] = 80
    trade_for(150s)
    expect events() == "reviews off, reviews on, reviews off"

    write_file("features.csv", shop_table.replace("reviews,optional,5,,25,\n", ""))
    trade_for(3m)
    expect not switches().has("reviews")
    expect not run_command("status").stdout.contains("reviews")
    if each(true, false) {
      dimmer.signal(:kill)
      dimmer = start_command("run")
      trade_for(1m)
    }

    write_file("features.csv", shop_table)
    trade_for(115s)
    expect journal()[3..] == [
      "reviews removed: it has left the table",
      "reviews off: it's back in the table, and was off or on trial when it left",
    ]

    expect run_command("status").stdout.contains("dimmed, with its wait lengthened to 120s")
    trade_for(20s)
    expect journal()[5].starts_with("reviews on: on trial for 120s, after a wait of 120s")
  })
}

test "pins on an earlier release's switches take a time, and a new pin replaces it" {
  in_shop(() => {
    write_earlier_state(EarlierBoard { off: ["bundles", "reviews"], pinned: ["bundles"] })

    expect run_command("pin reviews on --for 2h --why promotion") == CommandResult {}
    expect run_command("pin recommendations off --for 180s") == CommandResult {}
    expect run_command("pin bundles off --for 0m").exit_code == 2
    expect run_command("status") == CommandResult {
      stdout: """
        basket           on   required
        recommendations  off  pinned, 3m left
        bundles          off  pinned
        reviews          on   pinned, 120m left

        """,
    }

    expect run_command("pin recommendations off") == CommandResult {}
    expect run_command("pin bundles off --for 720h") == CommandResult {}
    expect run_command("pin reviews off --for 43201m").exit_code == 2
    expect run_command("status") == CommandResult {
      stdout: """
        basket           on   required
        recommendations  off  pinned
        bundles          off  pinned, 43200m left
        reviews          on   pinned, 120m left

        """,
    }

    expect journal() == [
      "reviews on: a person's choice (promotion), for 2h",
      "reviews pinned: a person's choice (promotion), for 2h",
      "recommendations off: a person's choice, for 180s",
      "recommendations pinned: a person's choice, for 180s",
      "recommendations pinned: a person's choice",
      "bundles pinned: a person's choice, for 720h",
    ]
  })
}

test "a wrong length, or a timed pin that's refused, changes nothing" {
  in_shop(() => {
    _ = run_command("pin bundles on --for 1h")
    _ = run_command("pin recommendations on --for 1h")
    before = (read_file("state/switches.json"), journal())
    for wrong in ["", "''", "2", "1.5h", "2d", "-2h", "721h"] {
      expect run_command("pin bundles off --for {wrong}").exit_code == 2
    }

    expect run_command("unpin bundles --for 2h").exit_code == 2
    for refused in ["basket on", "nothing on", "recommendations off"] {
      expect run_command("pin {refused} --for 2h").exit_code == 1
    }

    expect (read_file("state/switches.json"), journal()) == before
  })
}

test "status rounds a pin's time up to whole minutes, and stays at 0m while no dimmer runs" {
  in_shop(() => {
    _ = run_command("pin reviews off --for 121s")
    for (passing, left) in [(0s, 3), (2s, 2), (118s, 1), (2s, 0), (1000h, 0)] {
      move_clock(passing)
      expect status_of("reviews") == "off pinned, {left}m left"
    }

    expect run_command("unpin reviews") == CommandResult {}
    expect status_of("reviews") == "off dimmed"
  })
}

test "once its pin runs out, a feature can be dimmed, or be tried" {
  in_shop(() => {
    _ = start_command("run")
    _ = run_command("pin reviews on --for 3m")
    _ = run_command("pin stock-badges off --for 3m")
    _ = run_command("pin bundles on")
    Peers.capacity["catalog"] = 80
    trade_for(175s)
    expect events() == "reviews pinned, stock-badges off, stock-badges pinned, bundles pinned"

    trade_for(15s)
    expect journal()[4..6]
      == ["reviews", "stock-badges"].map(name => { "{name} unpinned: its pin has run out" })

    expect status_of("reviews") == "off dimmed" and status_of("stock-badges") == "on on trial"
    expect status_of("bundles") == "on pinned"
  })
}

test "restarts, and services that hang, neither lengthen nor shorten a pin" {
  in_shop(() => {
    if each(true, false) {
      for peer in ["catalog", "stock"] { set_peer(peer, :stall) }
    }

    _ = run_command("pin reviews on --for 100s")
    is_killed = each(true, false)
    for _ in 0..2 {
      dimmer = start_command("run")
      wait(20s)
      dimmer.signal(if is_killed { :kill } else { :term })
      wait(20s)
    }

    _ = start_command("run")
    wait(19s)
    expect status_of("reviews") == "on pinned, 1m left"
    wait(11s)
    expect journal().has("reviews unpinned: its pin has run out")
  })
}

test "a pin goes by the date, whether that passes under a running dimmer or before it starts" {
  in_shop(() => {
    _ = run_command("pin reviews on --for 2h")
    is_running = each(true, false)
    if is_running { _ = start_command("run") }
    for jump in [-24h, 25h, 1h] {
      wait(10s)
      expect events() == "reviews pinned"
      move_clock(jump)
    }

    if not is_running { _ = start_command("run") }
    wait(10s)
    expect status_of("reviews") == "on optional"
  })
}

test "an edit that waits for a pin is taken up as that runs out" {
  in_shop(() => {
    _ = run_command("pin bundles off --for 1m")
    write_file("features.csv", waiting_table)
    _ = start_command("run")
    trade_for(55s)
    expect run_command("status").stdout.ends_with("features.csv is waiting: unpin bundles\n")
    trade_for(10s)
    expect events() == "bundles off, bundles pinned, bundles unpinned, bundles removed"
  })
}

test "a pin keeps its time if the switches are lost under a running dimmer" {
  in_shop(() => {
    _ = run_command("pin reviews on --for 1m")
    _ = start_command("run")
    trade_for(10s)
    lose_switches(each(Loss.all))
    trade_for(45s)
    expect status_of("reviews") == "on pinned, 1m left"
    trade_for(15s)
    expect status_of("reviews") == "on optional"
  })
}

test "a dimmed feature goes off again as its pin runs out, and waits from then for its trial" {
  in_shop(() => {
    dim_reviews()
    _ = run_command("pin reviews on --for 1m")
    first = start_command("run")
    trade_for(30s)
    first.signal(:kill)
    _ = run_command("pin reviews on --for 2m")
    _ = start_command("run")
    trade_for(115s)
    expect status_of("reviews") == "on pinned, 1m left"

    trade_for(1m)
    expect status_of("reviews") == "off dimmed"
    expect journal()[6..] == [
      "reviews unpinned: its pin has run out",
      "reviews off: its pin has run out, and it hasn't passed a trial",
    ]

    trade_for(20s)
    expect status_of("reviews") == "on on trial"
  })
}

test "a pin that comes and goes between two polls still starts the wait again" {
  in_shop(() => {
    dim_reviews()
    _ = start_command("run")
    wait(51s)
    _ = run_command("pin reviews on --for 1s")
    trade_for(1m)
    expect later_events() == "reviews on, reviews pinned, reviews unpinned, reviews off"
    trade_for(15s)
    expect status_of("reviews") == "on on trial"
  })
}

test "a feature that was made required while no dimmer ran doesn't go off with its pin" {
  in_shop(() => {
    dim_reviews()
    _ = run_command("pin reviews on --for 1m")
    if each(true, false) { _ = run_command("pin bundles off") }
    write_file("features.csv", waiting_table)
    move_clock(1h)
    _ = start_command("run")
    trade_for(10s)
    expect events().contains("reviews unpinned, reviews kept")
    expect not later_events().contains("reviews off")
  })
}

test "pins that are renewed just as the dimmer lifts them last their new time" {
  in_shop(() => {
    dim_reviews()
    names = ["reviews", "bundles"]
    for name in names { _ = run_command("pin {name} on --for 3s") }
    _ = start_command("run")
    wait(4990ms)
    simulate(only: [], () => {
      sim.set_max_delay(20ms)
      pins = names.map(name => start_command("pin {name} on --for 20s"))
      for pin in pins { expect pin.wait_for_exit(5s) == 0 }
    })

    wait(15s)
    for name in names { expect status_of(name) == "on pinned, 1m left" }
    wait(15s)
    expect status_of("reviews") == "off dimmed" and status_of("bundles") == "on optional"
  })
}

test "whatever fails as a pin runs out, its feature goes off, and the journal says so once" {
  set_time_limit(120s)
  in_shop(() => {
    dim_reviews()
    _ = run_command("pin reviews on --for 3s")
    dimmer = start_command("run")
    wait(4s)
    simulate(() => wait(2s))

    dimmer.signal(:kill)
    move_clock(1000h)  // The date may have been put back.
    _ = start_command("run")
    trade_for(10s)
    expect later_events() == "reviews on, reviews pinned, reviews unpinned, reviews off"
    expect status_of("reviews") == "off dimmed"
  })
}

test "check asks every replica at once, and has a line for each in the listed order" {
  in_shop(() => {
    list_replicas("west east")
    for peer in ["catalog-west", "catalog-east", "stock"] { set_peer(peer, :slow(4s)) }
    began = Clock.monotonic()
    expect run_command("check") == CommandResult {
      stdout: """
        features.csv has 5 features
        catalog/west: 0 of 1000 responses have been slow
        catalog/east: 0 of 1000 responses have been slow
        stock: 0 of 1000 responses have been slow

        """,
    }

    expect Clock.monotonic() - began < 5s
  })
}

test "check fails unless every replica gave its counts" (fault: Fault) {
  in_shop(() => {
    list_replicas("a b c")
    set_peer_behavior("catalog-b", fault.behavior)
    checked = run_command("check")
    expect checked.exit_code == 1 and checked.stderr.contains("counts")
    expect checked.stdout.lines()[2].starts_with("catalog/b: {fault.finding}")
  })
}

test "two services may list the same replica, and a list of one has its line too" {
  in_shop(() => {
    var settings = with_replicas("a b")
    settings.services[1] = ServiceSettings { name: "stock", replicas: catalog_replicas("a") }
    write_settings(settings)
    for peer in ["catalog-a", "catalog-b"] { set_peer(peer, :down) }
    refused = "it doesn't answer: not sent, because the connection failed: connection refused"
    expect run_command("check").stdout.lines()[1..]
      == ["catalog/a: {refused}", "catalog/b: {refused}", "stock/a: {refused}"]
  })
}

// Returns settings that give the catalog these replicas, each as a name and an address.
fn listing(replicas: [(Str, Str)], url: Text? = none) -> Settings {
  with_catalog_at(url, replicas.map(((name, address)) => Listing { name, url: address }))
}

test "a mistake in a service's replicas stops check and run, and names the service" {
  in_shop(() => {
    either = "catalog has to have either a url or replicas, and not both"
    not_http = "the url of catalog/a has to be an http or https address"
    same_address = "two replicas of catalog have the same address"
    mistakes: List<(Settings, Str)> = [
      (with_catalog_at(), either),
      (listing([("b", "http://h/b")], url: "http://h/a"), either),
      (listing([]), "catalog has to have a replica"),
      (listing([("a b", "http://h/a")]), "the name of each replica of catalog has to be one word"),
      (listing([("a", "ftp://h/a")]), not_http),
      (listing([("a", "")]), not_http),
      (
        listing([("a", "http://h/a"), ("a", "http://h/b")]),
        "two replicas of catalog have the same name",
      ),
      (listing([("a", "http://h/a"), ("b", "http://h/a")]), same_address),
      (listing([("a", "http://h"), ("b", "http://H:80/")]), same_address),
    ]

    for (settings, message) in mistakes {
      write_settings(settings)
      for command in ["check", "run"] {
        expect run_command(command) == CommandResult { exit_code: 1, stderr: "dimmer: {message}\n" }
      }
    }
  })
}
