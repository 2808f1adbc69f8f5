// These tests run the real main on a simulated machine.
import json
import server/scenarios {
  CommandResult, Peers, remove_file, run_command, set_peer, set_peer_behavior, start_command, wait,
  write_file,
}
import ./scenes/shop { Fault, Shop, shop_table, trade_for, waiting_table }
import ./scenes/shop_config {
  Listing, ServiceSettings, Settings, catalog_replicas, list_replicas, shop_settings,
  with_catalog_at, with_replicas, write_settings,
}
import ./scenes/shop_folder {
  EarlierBoard, events, is_refusal, journal, switches, write_earlier_state, write_last_rows,
}

with scenarios
with Peers = Shop {}

pub fn in_shop(scene: fn()) {
  settings = json.encode(shop_settings())
  files: [(Str, [u8])] = [("features.csv", shop_table), ("dimmer.json", settings)]
  scenarios.run(main, autostart: false, files: files, scene)
}

test "check asks every service at once" {
  in_shop(() => {
    set_peer("catalog", :slow(4s))
    set_peer("stock", :slow(4s))
    began = Clock.monotonic()
    expect run_command("check") == CommandResult {
      stdout: """
        features.csv has 5 features
        catalog: 0 of 1000 responses have been slow
        stock: 0 of 1000 responses have been slow

        """,
    }

    expect Clock.monotonic() - began < 5s
  })
}

test "check tells a service that's silent from one that can't be read" (fault: Fault) {
  in_shop(() => {
    set_peer_behavior("stock", fault.behavior)
    checked = run_command("check")
    expect checked.exit_code == 1 and checked.stdout.contains("stock: {fault.finding}")
  })
}

// Returns what check says of a folder whose settings have this mistake.
fn complaint(correct: Str, mistaken: Str) -> Text {
  write_file("other/features.csv", shop_table)
  write_file("other/dimmer.json", json.encode(shop_settings()).replace(correct, mistaken))
  checked = run_command("-C other check")
  expect checked.exit_code == 1 and checked.stdout == ""
  checked.stderr
}

test "check says what's wrong with the files" {
  in_shop(() => {
    expect complaint(`"stock"`, `"stok"`).contains("a load on stock, which isn't in dimmer.json")
    expect complaint(`"stock"`, `"catalog"`).contains("two services have the same name")
    expect complaint("http:", "ftp:").contains("has to be an http or https address")
    expect complaint(`"services"`, `"poll_seconds": 0, "services"`).contains("more than 0")
    expect complaint(`"services"`, `"pol_seconds": 1, "services"`).contains("pol_seconds")

    write_file("features.csv", "feature,kind,value,needs\na,optional,1,b\n")
    expect run_command("check").stderr
      == "dimmer: features.csv: a needs b, which isn't in the table\n"
  })
}

test "check refuses a table whose needs form a circle" {
  in_shop(() => {
    write_file("features.csv", shop_table.replace("optional,30,,", "optional,30,bundles,"))
    expect is_refusal(run_command("check"), "circle")
  })
}

// Leaves bundles off and these features pinned, and then edits the table's last rows.
fn edit_with_pins(pinned: [Text], rows: Str) {
  write_earlier_state(EarlierBoard { off: ["bundles"], pinned })
  write_last_rows(rows)
}

fn status_with(reviews: Str, last_line: Str) -> CommandResult {
  CommandResult {
    stdout: """
      basket           on   required
      recommendations  on   optional
      bundles          off  pinned
      reviews          on   {reviews}
      {last_line}
      """,
  }
}

test "status names the pins that an edit waits for, in the order of its rows" {
  in_shop(() => {
    edit_with_pins(["bundles"], "reviews,optional,5,,25")
    expect run_command("status")
      == status_with("optional", "features.csv is waiting: unpin bundles\n")

    edit_with_pins(["reviews", "bundles"], "bundles,required,10,recommendations,10")
    expect run_command("status")
      == status_with("pinned", "features.csv is waiting: unpin bundles, reviews\n")
    expect run_command("unpin reviews") == CommandResult {}
    expect run_command("status")
      == status_with("optional", "features.csv is waiting: unpin bundles\n")

    edit_with_pins(
      ["reviews", "bundles"],
      "bundles,optional,10,recommendations,10\nreviews,optional,5,bundles,25",
    )
    expect run_command("status")
      == status_with("pinned", "features.csv is waiting: unpin reviews\n")
  })
}

test "status says nothing of a table that moves no pin, has a mistake or is missing" {
  in_shop(() => {
    edit_with_pins(["reviews", "bundles"], "bundles,optional,99,,10\nreviews,optional,5,,25")
    expect run_command("status") == status_with("pinned", "")

    edit_with_pins(["bundles"], "reviews,optional,5,bundles,25")
    expect run_command("status") == status_with("optional", "")

    write_file("features.csv", waiting_table.replace("load:stock", "load:stok"))
    expect run_command("status") == status_with("optional", "")

    remove_file("features.csv")
    expect run_command("status") == status_with("optional", "")
  })
}

test "status does without dimmer.json" {
  in_shop(() => {
    edit_with_pins(["bundles"], "reviews,optional,5,,25")
    if each(true, false) { remove_file("dimmer.json") } else { write_file("dimmer.json", "\{") }
    expect run_command("status")
      == status_with("optional", "features.csv is waiting: unpin bundles\n")
  })
}

test "check fails for an edit that waits, and prints nothing else" {
  in_shop(() => {
    edit_with_pins(["bundles"], "reviews,required,5,,25")
    expect run_command("check")
      == CommandResult { exit_code: 1, stderr: "dimmer: features.csv is waiting: unpin bundles\n" }

    _ = run_command("unpin bundles")
    expect run_command("check").exit_code == 0
  })
}

test "check says if it can't read the pins, and goes on to the services" {
  in_shop(() => {
    write_file("state/switches.json", "\{")
    checked = run_command("check")
    expect checked.exit_code == 0 and checked.stdout.lines().size == 3
    expect checked.stderr.starts_with("dimmer: can't tell whether features.csv is waiting: state/")
  })
}

type Subject = recommendations | bundles | reviews
type Pins = List<(Subject, Bool)> where it.size <= 3

// Each is the shop's table, with one replacement.
table Edit      | was: Str                    | now: Str {
  revalue       | "optional,10"               | "optional,99"
  remove        | "reviews,optional,5,,25,\n" | ""
  add_need      | "5,,25,"                    | "5,bundles,25,"
  make_required | "bundles,optional"          | "bundles,required"
}

test "status and check name pins just when the dimmer waits, and unpinning them ends that" (
  pins: Pins,
  change: Edit,
) {
  in_shop(() => {
    _ = run_command("pin stock-badges on")
    for (subject, is_on) in pins {
      _ = run_command("pin {subject.name} {if is_on { "on" } else { "off" }}")
    }

    write_file("features.csv", shop_table.replace(change.was, change.now))
    named = run_command("status").stdout.cut_text("features.csv is waiting: unpin ").1 else ""
    expect run_command("check").stderr.trim_prefix("dimmer: features.csv is waiting: unpin ")
      == named

    dimmer = start_command("run")
    wait(1s)
    expect dimmer.stderr().contains("unpin that first") == not named.is_empty()

    for name in named.replace(",", "").words() { expect run_command("unpin {name}").exit_code == 0 }
    wait(6s)
    expect dimmer.stderr().contains("the trouble is over") == not named.is_empty()
  })
}

test "a rush costs the cheapest feature, which fails a trial and comes back afterward" {
  in_shop(() => {
    dimmer = start_command("run")
    trade_for(2m)
    expect events() == ""

    Peers.capacity["catalog"] = 80
    trade_for(15s)
    expect events() == "reviews off"
    trade_for(90s)
    expect events() == "reviews off, reviews on, reviews off"

    Peers.capacity["catalog"] = 100
    trade_for(80s)
    expect Peers.off.keys() == ["reviews"]
    trade_for(3m)
    expect events() == "reviews off, reviews on, reviews off, reviews on, reviews kept"

    dimmer.signal(:term)
    expect dimmer.wait_for_exit(1s) == 0
    expect dimmer.stderr().count("catalog is struggling") == 2
  })
}

test "a service that hangs loses its features, and holds up no other" {
  in_shop(() => {
    dimmer = start_command("run")
    trade_for(1m)
    set_peer("stock", :stall)
    Peers.capacity["catalog"] = 80
    trade_for(15s)
    expect events() == "reviews off"
    trade_for(30s)
    expect events() == "reviews off, stock-badges off"
    expect journal()[1].contains("stock has stopped answering")

    dimmer.signal(:int)
    expect dimmer.wait_for_exit(1s) == 0
  })
}

test "a page that can't be read costs no features, and allows no trial" {
  in_shop(() => {
    _ = run_command("pin stock-badges off")
    _ = run_command("unpin stock-badges")
    set_peer_behavior("catalog", Fault.html.behavior)
    set_peer_behavior("stock", each(Fault.moved, Fault.sign_in).behavior)
    dimmer = start_command("run")
    trade_for(3m)
    expect events() == "stock-badges off, stock-badges pinned, stock-badges unpinned"
    expect dimmer.stderr().count("can't be measured") == 2
  })
}

test "a service that has gone quiet isn't judged by its last reading" {
  in_shop(() => {
    _ = run_command("pin reviews off")
    _ = run_command("unpin reviews")
    _ = start_command("run")
    trade_for(55s)  // The catalog has a settled, healthy reading, and the wait is nearly over.
    set_peer("catalog", :down)
    trade_for(20s)
    expect events() == "reviews off, reviews pinned, reviews unpinned"
  })
}

test "an edit to the table is taken up, unless it has a mistake" {
  in_shop(() => {
    dimmer = start_command("run")
    Peers.capacity["catalog"] = 80
    trade_for(1m)
    write_file("features.csv", shop_table.replace("reviews,optional", "reviews,requierd"))
    trade_for(15s)
    expect events() == "reviews off" and dimmer.stderr().contains("kind has to be")

    write_file("features.csv", shop_table.replace("reviews,optional", "reviews,required"))
    trade_for(80s)
    expect journal()[1] == "reviews on: the table now requires it"
    expect Peers.off == Set.of(["recommendations", "bundles"])
  })
}

test "a table that conflicts with a pin waits for the unpin, and the dimmer works meanwhile" {
  in_shop(() => {
    _ = run_command("pin reviews off")
    write_file("features.csv", shop_table.replace("reviews,optional", "reviews,required"))
    dimmer = start_command("run")
    Peers.capacity["stock"] = 80
    trade_for(1m)
    expect Peers.off == Set.of(["reviews", "stock-badges"])
    expect dimmer.stderr().count("so unpin that first") == 1

    _ = run_command("unpin reviews")
    trade_for(10s)
    expect Peers.off.keys() == ["stock-badges"]
  })
}

test "a feature that a waiting edit requires isn't dimmed" {
  in_shop(() => {
    _ = run_command("pin bundles off")
    _ = start_command("run")
    write_file("features.csv", waiting_table)
    trade_for(1m)
    Peers.capacity["catalog"] = 0
    trade_for(3m)
    expect events() == "bundles off, bundles pinned, recommendations off"
    expect run_command("pin reviews off").stderr.contains("reviews has to stay on")
    expect run_command("status").stdout.lines().last() == "features.csv is waiting: unpin bundles"
  })
}

test "a dimmed feature comes on for a waiting edit, and is left on if that's withdrawn" {
  in_shop(() => {
    _ = run_command("pin bundles off")
    _ = start_command("run")
    Peers.capacity["catalog"] = 80
    trade_for(1m)
    expect Peers.off.keys() == ["bundles", "reviews"]

    Peers.capacity["catalog"] = 100
    write_file("features.csv", waiting_table)
    trade_for(20s)
    expect journal()[3..]
      == ["reviews on: the table now requires it, though the rest of the edit has to wait"]

    write_file("features.csv", shop_table)
    trade_for(1m)
    expect Peers.off.keys() == ["bundles"] and journal().size == 4

    Peers.capacity["catalog"] = 80
    trade_for(15s)
    expect Peers.off.keys() == ["bundles", "reviews"]
  })
}

test "a dimmed feature whose row is deleted and put back returns off, with its wait" {
  in_shop(() => {
    var dimmer = start_command("run")
    Peers.capacity["catalog"] = 80
    trade_for(150s)
    expect events() == "reviews off, reviews on, reviews off"

    write_file("features.csv", shop_table.replace("reviews,optional,5,,25,\n", ""))
    trade_for(3m)
    expect not switches().has("reviews")
    expect not run_command("status").stdout.contains("reviews")
    if each(true, false) {
      dimmer.signal(:kill)
      dimmer = start_command("run")
      trade_for(1m)
    }

    write_file("features.csv", shop_table)
    trade_for(115s)
    expect journal()[3..] == [
      "reviews removed: it has left the table",
      "reviews off: it's back in the table, and was off or on trial when it left",
    ]

    expect run_command("status").stdout.contains("dimmed, with its wait lengthened to 120s")
    trade_for(20s)
    expect journal()[5].starts_with("reviews on: on trial for 120s, after a wait of 120s")
  })
}

test "check asks every replica at once, and has a line for each in the listed order" {
  in_shop(() => {
    list_replicas("west east")
    for peer in ["catalog-west", "catalog-east", "stock"] { set_peer(peer, :slow(4s)) }
    began = Clock.monotonic()
    expect run_command("check") == CommandResult {
      stdout: """
        features.csv has 5 features
        catalog/west: 0 of 1000 responses have been slow
        catalog/east: 0 of 1000 responses have been slow
        stock: 0 of 1000 responses have been slow

        """,
    }

    expect Clock.monotonic() - began < 5s
  })
}

test "check fails unless every replica gave its counts" (fault: Fault) {
  in_shop(() => {
    list_replicas("a b c")
    set_peer_behavior("catalog-b", fault.behavior)
    checked = run_command("check")
    expect checked.exit_code == 1 and checked.stderr.contains("counts")
    expect checked.stdout.lines()[2].starts_with("catalog/b: {fault.finding}")
  })
}

test "two services may list the same replica, and a list of one has its line too" {
  in_shop(() => {
    var settings = with_replicas("a b")
    settings.services[1] = ServiceSettings { name: "stock", replicas: catalog_replicas("a") }
    write_settings(settings)
    for peer in ["catalog-a", "catalog-b"] { set_peer(peer, :down) }
    refused = "it doesn't answer: not sent, because the connection failed: connection refused"
    expect run_command("check").stdout.lines()[1..]
      == ["catalog/a: {refused}", "catalog/b: {refused}", "stock/a: {refused}"]
  })
}

// Returns settings that give the catalog these replicas, each as a name and an address.
fn listing(replicas: [(Str, Str)], url: Text? = none) -> Settings {
  with_catalog_at(url, replicas.map(((name, address)) => Listing { name, url: address }))
}

test "a mistake in a service's replicas stops check and run, and names the service" {
  in_shop(() => {
    either = "catalog has to have either a url or replicas, and not both"
    not_http = "the url of catalog/a has to be an http or https address"
    same_address = "two replicas of catalog have the same address"
    mistakes: List<(Settings, Str)> = [
      (with_catalog_at(), either),
      (listing([("b", "http://h/b")], url: "http://h/a"), either),
      (listing([]), "catalog has to have a replica"),
      (listing([("a b", "http://h/a")]), "the name of each replica of catalog has to be one word"),
      (listing([("a", "ftp://h/a")]), not_http),
      (listing([("a", "")]), not_http),
      (
        listing([("a", "http://h/a"), ("a", "http://h/b")]),
        "two replicas of catalog have the same name",
      ),
      (listing([("a", "http://h/a"), ("b", "http://h/a")]), same_address),
      (listing([("a", "http://h"), ("b", "http://H:80/")]), same_address),
    ]

    for (settings, message) in mistakes {
      write_settings(settings)
      for command in ["check", "run"] {
        expect run_command(command) == CommandResult { exit_code: 1, stderr: "dimmer: {message}\n" }
      }
    }
  })
}
