// These tests run the real main on a simulated machine.
import json
import server/scenarios {
  CommandResult, check_all_or_nothing, check_concurrent, read_file, remove_file, run_command,
  write_file,
}

with scenarios

const shop_table = """
  feature,kind,value,needs,load:catalog,load:stock
  basket,required,,,40,80
  recommendations,optional,30,,25,
  bundles,optional,10,recommendations,10,
  reviews,optional,5,,25,
  stock-badges,optional,20,,,20
  """

fn in_shop(scene: fn()) {
  scenarios.run(main, autostart: false, files: [("features.csv", shop_table)], scene)
}

// Returns the journal's lines without their times, apart from those for the first table.
fn journal() -> List<Text> {
  lines = (read_file("state/journal.log") else "").lines()
  lines.filter(line => not line.ends_with("new in the table")).map(line => {
    copy (line.cut(' ').1 else panic("a line begins with its time"))
  })
}

test "check reads the table, and says what's wrong with it" {
  in_shop(() => {
    expect run_command("check") == CommandResult { stdout: "features.csv has 5 features\n" }

    write_file("other/features.csv", "feature,kind,value,needs\na,optional,1,b\n")
    expect run_command("-C other check") == CommandResult {
      exit_code: 1,
      stderr: "dimmer: features.csv: a needs b, which isn't in the table\n",
    }
  })
}

test "a pin reaches checkout's file, the status and the journal" {
  in_shop(() => {
    expect run_command("status").stderr == "dimmer: there are no switches here yet\n"
    expect run_command("pin recommendations off --why 'bad\ndata'") == CommandResult {}
    expect run_command("status").stdout == """
      basket           on   required
      recommendations  off  pinned
      bundles          off  dimmed
      reviews          on   optional
      stock-badges     on   optional

      """

    saved = json.parse(read_file("state/switches.json") else "")
    expect not saved.at("switches").at("bundles").bool()
    expect saved.at("switches").at("reviews").bool()

    expect run_command("unpin recommendations") == CommandResult {}
    expect journal() == [
      "recommendations off: a person's choice (bad data)",
      "bundles off: it can't be on without recommendations",
      "recommendations pinned: a person's choice (bad data)",
      "recommendations unpinned: a person's choice",
    ]
  })
}

test "a pin that's refused changes nothing" {
  in_shop(() => {
    expect run_command("pin basket off")
      == CommandResult { exit_code: 1, stderr: "dimmer: basket is required, so it's always on\n" }
    expect run_command("pin reviews sideways").exit_code == 2
    expect read_file("state/switches.json") is none and read_file("state/journal.log") is none
  })
}

test "a damaged file of switches is reported and left alone" {
  in_shop(() => {
    write_file("state/switches.json", "\{")
    expect run_command("pin reviews off").stderr.contains("switches.json is damaged")
    expect read_file("state/switches.json") == "\{"
  })
}

test "a journal that has been moved away starts again" {
  in_shop(() => {
    _ = run_command("pin reviews off")
    remove_file("state/journal.log")
    _ = run_command("unpin reviews")
    expect journal() == ["reviews unpinned: a person's choice"]
  })
}

table Concurrent | arguments: Str {
  pin_on         | "pin bundles on"
  pin_off        | "pin recommendations off"
  status         | "status"
}

test "two commands at once act as if one ran after the other" (
  first: Concurrent,
  second: Concurrent,
) {
  in_shop(() => check_concurrent(first.arguments, second.arguments, reads: ["status"]))
}

test "whatever fails, a pin happens completely or not at all" {
  in_shop(() => check_all_or_nothing("pin recommendations off", reads: ["status"]))
}

test "whatever fails, the journal tells of a switch once if it happened, and otherwise never" {
  in_shop(() => {
    _ = run_command("pin stock-badges on")
    _ = simulate(() => run_command("pin reviews off"))
    expect run_command("unpin stock-badges").exit_code == 0

    var expected: List<Text> = ["stock-badges pinned: a person's choice"]
    if run_command("status").stdout.contains("off") {
      expected += ["reviews off: a person's choice", "reviews pinned: a person's choice"]
    }

    expect journal() == expected + ["stock-badges unpinned: a person's choice"]
  })
}
