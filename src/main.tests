// These tests run the real main on a simulated machine.
import json
import server/scenarios {
  Behavior, FakeResponse, PeerRequest, Peers, peer_address, set_peer, set_peer_behavior,
  CommandResult, check_all_or_nothing, check_concurrent, read_file, remove_file, run_command,
  write_file,
}
import ./helpers

with scenarios

shared type Shop {}

Shop is Peers {
  fn respond(edit self, _request: PeerRequest) -> FakeResponse {
    FakeResponse { body: "seconds_bucket\{le=\"0.25\"} 1000\nseconds_bucket\{le=\"+Inf\"} 1000\n" }
  }
}

with Peers = Shop {}

const shop_table = helpers.header + helpers.shop_rows

fn shop_config() -> Text {
  services = ["catalog", "stock"].map(name => """
    \{"name": "{name}", "url": "{peer_address(name)}/metrics", "metric": "seconds", "slow_seconds": 0.25}
    """)
  "\{\"services\": [{services.join(", ")}]}"
}

fn in_shop(scene: fn()) {
  files: [(Str, [u8])] = [("features.csv", shop_table), ("dimmer.json", shop_config())]
  scenarios.run(main, autostart: false, files: files, scene)
}

// Returns the journal's lines without their times, apart from those for the first table.
fn journal() -> List<Text> {
  lines = (read_file("state/journal.log") else "").lines()
  lines.filter(line => not line.ends_with("new in the table")).map(line => {
    copy (line.cut(' ').1 else panic("a line begins with its time"))
  })
}

test "check asks every service at once" {
  in_shop(() => {
    set_peer("catalog", :slow(4s))
    set_peer("stock", :slow(4s))
    began = Clock.monotonic()
    expect run_command("check") == CommandResult {
      stdout: """
        features.csv has 5 features
        catalog: 0 of 1000 responses have been slow
        stock: 0 of 1000 responses have been slow

        """,
    }

    expect Clock.monotonic() - began < 5s
  })
}

table Fault | behavior: Behavior                  | finding: Str {
  hung      | Behavior { response: :stall }       | "it doesn't answer"
  down      | Behavior { response: :down }        | "it doesn't answer"
  busy      | Behavior { response: :status(503) } | "it doesn't answer: HTTP status 503"
  moved     | Behavior { response: :status(404) } | "its counts can't be read: HTTP status 404"
  html      | Behavior { body: "<html>" }         | "its counts can't be read: its page isn't metrics"
  unused    | Behavior { body: "up 1\n" }         | "it has no histogram named seconds"
}

test "check tells a service that's silent from one that can't be read" (fault: Fault) {
  in_shop(() => {
    set_peer_behavior("stock", fault.behavior)
    checked = run_command("check")
    expect checked.exit_code == 1 and checked.stdout.contains("stock: {fault.finding}")
  })
}

// Returns what check says of a folder whose settings have this mistake.
fn complaint(correct: Str, mistaken: Str) -> Text {
  write_file("other/features.csv", shop_table)
  write_file("other/dimmer.json", shop_config().replace(correct, mistaken))
  checked = run_command("-C other check")
  expect checked.exit_code == 1 and checked.stdout == ""
  checked.stderr
}

test "check says what's wrong with the files" {
  in_shop(() => {
    expect complaint(`"stock"`, `"stok"`).contains("a load on stock, which isn't in dimmer.json")
    expect complaint(`"stock"`, `"catalog"`).contains("two services have the same name")
    expect complaint("http:", "ftp:").contains("has to be an http or https address")
    expect complaint(`"services"`, `"poll_seconds": 0, "services"`).contains("more than 0")
    expect complaint(`"services"`, `"pol_seconds": 1, "services"`).contains("pol_seconds")

    write_file("features.csv", "feature,kind,value,needs\na,optional,1,b\n")
    expect run_command("check").stderr
      == "dimmer: features.csv: a needs b, which isn't in the table\n"
  })
}

test "a pin reaches checkout's file, the status and the journal" {
  in_shop(() => {
    expect run_command("status").stderr == "dimmer: there are no switches here yet\n"
    expect run_command("pin recommendations off --why 'bad\ndata'") == CommandResult {}
    expect run_command("status").stdout == """
      basket           on   required
      recommendations  off  pinned
      bundles          off  dimmed
      reviews          on   optional
      stock-badges     on   optional

      """

    saved = json.parse(read_file("state/switches.json") else "")
    expect not saved.at("switches").at("bundles").bool()
    expect saved.at("switches").at("reviews").bool()

    expect run_command("unpin recommendations") == CommandResult {}
    expect journal() == [
      "recommendations off: a person's choice (bad data)",
      "bundles off: it can't be on without recommendations",
      "recommendations pinned: a person's choice (bad data)",
      "recommendations unpinned: a person's choice",
    ]
  })
}

test "a pin that's refused changes nothing" {
  in_shop(() => {
    expect run_command("pin basket off")
      == CommandResult { exit_code: 1, stderr: "dimmer: basket is required, so it's always on\n" }
    expect run_command("pin reviews sideways").exit_code == 2
    expect read_file("state/switches.json") is none and read_file("state/journal.log") is none
  })
}

test "a damaged file of switches is reported and left alone" {
  in_shop(() => {
    write_file("state/switches.json", "\{")
    expect run_command("pin reviews off").stderr.contains("switches.json is damaged")
    expect read_file("state/switches.json") == "\{"
  })
}

test "a journal that has been moved away starts again" {
  in_shop(() => {
    _ = run_command("pin reviews off")
    remove_file("state/journal.log")
    _ = run_command("unpin reviews")
    expect journal() == ["reviews unpinned: a person's choice"]
  })
}

table Concurrent | arguments: Str {
  pin_on         | "pin bundles on"
  pin_off        | "pin recommendations off"
  status         | "status"
}

test "two commands at once act as if one ran after the other" (
  first: Concurrent,
  second: Concurrent,
) {
  in_shop(() => check_concurrent(first.arguments, second.arguments, reads: ["status"]))
}

test "whatever fails, a pin happens completely or not at all" {
  in_shop(() => check_all_or_nothing("pin recommendations off", reads: ["status"]))
}

test "whatever fails, the journal tells of a switch once if it happened, and otherwise never" {
  in_shop(() => {
    _ = run_command("pin stock-badges on")
    _ = simulate(() => run_command("pin reviews off"))
    expect run_command("unpin stock-badges").exit_code == 0

    var expected: List<Text> = ["stock-badges pinned: a person's choice"]
    if run_command("status").stdout.contains("off") {
      expected += ["reviews off: a person's choice", "reviews pinned: a person's choice"]
    }

    expect journal() == expected + ["stock-badges unpinned: a person's choice"]
  })
}
