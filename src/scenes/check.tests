// Scenes of `check`, which looks for mistakes in the files and asks each replica once.
import json
import server/scenarios {
  CommandResult, Peers, run_command, set_peer, set_peer_behavior, write_file,
}
import ../main { in_shop }
import ./shop { Fault, Shop, shop_table }
import ./shop_config {
  Listing, ServiceSettings, Settings, catalog_replicas, list_replicas, shop_settings,
  with_catalog_at, with_replicas, write_settings,
}
import ./shop_folder { is_refusal }

with scenarios
with Peers = Shop {}

test "check asks every service at once" {
  in_shop(() => {
    set_peer("catalog", :slow(4s))
    set_peer("stock", :slow(4s))
    began = Clock.monotonic()
    expect run_command("check") == CommandResult {
      stdout: """
        features.csv has 5 features
        catalog: 0 of 1000 responses have been slow
        stock: 0 of 1000 responses have been slow

        """,
    }

    expect Clock.monotonic() - began < 5s
  })
}

test "check asks every replica at once, and has a line for each in the listed order" {
  in_shop(() => {
    list_replicas("west east")
    for peer in ["catalog-west", "catalog-east", "stock"] { set_peer(peer, :slow(4s)) }
    began = Clock.monotonic()
    expect run_command("check") == CommandResult {
      stdout: """
        features.csv has 5 features
        catalog/west: 0 of 1000 responses have been slow
        catalog/east: 0 of 1000 responses have been slow
        stock: 0 of 1000 responses have been slow

        """,
    }

    expect Clock.monotonic() - began < 5s
  })
}

test "check tells a service that's silent from one that can't be read" (fault: Fault) {
  in_shop(() => {
    set_peer_behavior("stock", fault.behavior)
    checked = run_command("check")
    expect checked.exit_code == 1 and checked.stdout.contains("stock: {fault.finding}")
  })
}

test "check fails unless every replica gave its counts" (fault: Fault) {
  in_shop(() => {
    list_replicas("a b c")
    set_peer_behavior("catalog-b", fault.behavior)
    checked = run_command("check")
    expect checked.exit_code == 1 and checked.stderr.contains("counts")
    expect checked.stdout.lines()[2].starts_with("catalog/b: {fault.finding}")
  })
}

test "two services may list the same replica, and a list of one has its line too" {
  in_shop(() => {
    var settings = with_replicas("a b")
    settings.services[1] = ServiceSettings { name: "stock", replicas: catalog_replicas("a") }
    write_settings(settings)
    for peer in ["catalog-a", "catalog-b"] { set_peer(peer, :down) }
    refused = "it doesn't answer: not sent, because the connection failed: connection refused"
    expect run_command("check").stdout.lines()[1..]
      == ["catalog/a: {refused}", "catalog/b: {refused}", "stock/a: {refused}"]
  })
}

// Returns what check says of a folder whose settings have this mistake.
fn complaint(correct: Str, mistaken: Str) -> Text {
  write_file("other/features.csv", shop_table)
  write_file("other/dimmer.json", json.encode(shop_settings()).replace(correct, mistaken))
  checked = run_command("-C other check")
  expect checked.exit_code == 1 and checked.stdout == ""
  checked.stderr
}

test "check says what's wrong with the files" {
  in_shop(() => {
    expect complaint(`"stock"`, `"stok"`).contains("a load on stock, which isn't in dimmer.json")
    expect complaint(`"stock"`, `"catalog"`).contains("two services have the same name")
    expect complaint("http:", "ftp:").contains("has to be an http or https address")
    expect complaint(`"services"`, `"poll_seconds": 0, "services"`).contains("more than 0")
    expect complaint(`"services"`, `"pol_seconds": 1, "services"`).contains("pol_seconds")

    write_file("features.csv", "feature,kind,value,needs\na,optional,1,b\n")
    expect run_command("check").stderr
      == "dimmer: features.csv: a needs b, which isn't in the table\n"
  })
}

test "check refuses a table whose needs form a circle" {
  in_shop(() => {
    write_file("features.csv", shop_table.replace("optional,30,,", "optional,30,bundles,"))
    expect is_refusal(run_command("check"), "circle")
  })
}

test "check says if it can't read the pins, and goes on to the services" {
  in_shop(() => {
    write_file("state/switches.json", "\{")
    checked = run_command("check")
    expect checked.exit_code == 0 and checked.stdout.lines().size == 3
    expect checked.stderr.starts_with("dimmer: can't tell whether features.csv is waiting: state/")
  })
}

// Returns settings that give the catalog these replicas, each as a name and an address.
fn listing(replicas: [(Str, Str)], url: Text? = none) -> Settings {
  with_catalog_at(url, replicas.map(((name, address)) => Listing { name, url: address }))
}

test "a mistake in a service's replicas stops check and run, and names the service" {
  in_shop(() => {
    either = "catalog has to have either a url or replicas, and not both"
    not_http = "the url of catalog/a has to be an http or https address"
    same_address = "two replicas of catalog have the same address"
    mistakes: List<(Settings, Str)> = [
      (with_catalog_at(), either),
      (listing([("b", "http://h/b")], url: "http://h/a"), either),
      (listing([]), "catalog has to have a replica"),
      (listing([("a b", "http://h/a")]), "the name of each replica of catalog has to be one word"),
      (listing([("a", "ftp://h/a")]), not_http),
      (listing([("a", "")]), not_http),
      (
        listing([("a", "http://h/a"), ("a", "http://h/b")]),
        "two replicas of catalog have the same name",
      ),
      (listing([("a", "http://h/a"), ("b", "http://h/a")]), same_address),
      (listing([("a", "http://h"), ("b", "http://H:80/")]), same_address),
    ]

    for (settings, message) in mistakes {
      write_settings(settings)
      for command in ["check", "run"] {
        expect run_command(command) == CommandResult { exit_code: 1, stderr: "dimmer: {message}\n" }
      }
    }
  })
}
