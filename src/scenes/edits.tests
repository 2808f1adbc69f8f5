// Scenes in which features.csv is edited, and may have to wait for a pin.
import server/scenarios {
  CommandResult, Peers, remove_file, run_command, start_command, wait, write_file,
}
import ../helpers { Edit, header }
import ../main { in_shop }
import ./shop { Shop, shop_table, trade_for, waiting_table }
import ./shop_folder {
  EarlierBoard, events, journal, switches, write_earlier_state, write_last_rows,
}

with scenarios
with Peers = Shop {}

test "an edit to the table is taken up, unless it has a mistake" {
  in_shop(() => {
    dimmer = start_command("run")
    Peers.capacity["catalog"] = 80
    trade_for(1m)
    write_file("features.csv", shop_table.replace("reviews,optional", "reviews,requierd"))
    trade_for(15s)
    expect events() == "reviews off" and dimmer.stderr().contains("kind has to be")

    write_file("features.csv", shop_table.replace("reviews,optional", "reviews,required"))
    trade_for(80s)
    expect journal()[1] == "reviews on: the table now requires it"
    expect Peers.off == Set.of(["recommendations", "bundles"])
  })
}

test "a dimmed feature whose row is deleted and put back returns off, with its wait" {
  in_shop(() => {
    var dimmer = start_command("run")
    Peers.capacity["catalog"] = 80
    trade_for(150s)
    expect events() == "reviews off, reviews on, reviews off"

    write_file("features.csv", shop_table.replace("reviews,optional,5,,25,\n", ""))
    trade_for(3m)
    expect not switches().has("reviews")
    expect not run_command("status").stdout.contains("reviews")
    if each(true, false) {
      dimmer.signal(:kill)
      dimmer = start_command("run")
      trade_for(1m)
    }

    write_file("features.csv", shop_table)
    trade_for(115s)
    expect journal()[3..] == [
      "reviews removed: it has left the table",
      "reviews off: it's back in the table, and was off or on trial when it left",
    ]

    expect run_command("status").stdout.contains("dimmed, with its wait lengthened to 120s")
    trade_for(20s)
    expect journal()[5].starts_with("reviews on: on trial for 120s, after a wait of 120s")
  })
}

test "a table that conflicts with a pin waits for the unpin, and the dimmer works meanwhile" {
  in_shop(() => {
    _ = run_command("pin reviews off")
    write_file("features.csv", shop_table.replace("reviews,optional", "reviews,required"))
    dimmer = start_command("run")
    Peers.capacity["stock"] = 80
    trade_for(1m)
    expect Peers.off == Set.of(["reviews", "stock-badges"])
    expect dimmer.stderr().count("so unpin that first") == 1

    _ = run_command("unpin reviews")
    trade_for(10s)
    expect Peers.off.keys() == ["stock-badges"]
  })
}

test "a feature that a waiting edit requires isn't dimmed" {
  in_shop(() => {
    _ = run_command("pin bundles off")
    _ = start_command("run")
    write_file("features.csv", waiting_table)
    trade_for(1m)
    Peers.capacity["catalog"] = 0
    trade_for(3m)
    expect events() == "bundles off, bundles pinned, recommendations off"
    expect run_command("pin reviews off").stderr.contains("reviews has to stay on")
    expect run_command("status").stdout.lines().last() == "features.csv is waiting: unpin bundles"
  })
}

test "a dimmed feature comes on for a waiting edit, and is left on if that's withdrawn" {
  in_shop(() => {
    _ = run_command("pin bundles off")
    _ = start_command("run")
    Peers.capacity["catalog"] = 80
    trade_for(1m)
    expect Peers.off.keys() == ["bundles", "reviews"]

    Peers.capacity["catalog"] = 100
    write_file("features.csv", waiting_table)
    trade_for(20s)
    expect journal()[3..]
      == ["reviews on: the table now requires it, though the rest of the edit has to wait"]

    write_file("features.csv", shop_table)
    trade_for(1m)
    expect Peers.off.keys() == ["bundles"] and journal().size == 4

    Peers.capacity["catalog"] = 80
    trade_for(15s)
    expect Peers.off.keys() == ["bundles", "reviews"]
  })
}

// Leaves bundles off and these features pinned, and then edits the table's last rows.
fn edit_with_pins(pinned: [Text], rows: Str) {
  write_earlier_state(EarlierBoard { off: ["bundles"], pinned })
  write_last_rows(rows)
}

fn status_with(reviews: Str, last_line: Str) -> CommandResult {
  CommandResult {
    stdout: """
      basket           on   required
      recommendations  on   optional
      bundles          off  pinned
      reviews          on   {reviews}
      {last_line}
      """,
  }
}

test "status names the pins that an edit waits for, in the order of its rows" {
  in_shop(() => {
    edit_with_pins(["bundles"], "reviews,optional,5,,25")
    expect run_command("status")
      == status_with("optional", "features.csv is waiting: unpin bundles\n")

    edit_with_pins(["reviews", "bundles"], "bundles,required,10,recommendations,10")
    expect run_command("status")
      == status_with("pinned", "features.csv is waiting: unpin bundles, reviews\n")
    expect run_command("unpin reviews") == CommandResult {}
    expect run_command("status")
      == status_with("optional", "features.csv is waiting: unpin bundles\n")

    edit_with_pins(
      ["reviews", "bundles"],
      "bundles,optional,10,recommendations,10\nreviews,optional,5,bundles,25",
    )
    expect run_command("status")
      == status_with("pinned", "features.csv is waiting: unpin reviews\n")
  })
}

test "status says nothing of a table that moves no pin, has a mistake or is missing" {
  in_shop(() => {
    edit_with_pins(["reviews", "bundles"], "bundles,optional,99,,10\nreviews,optional,5,,25")
    expect run_command("status") == status_with("pinned", "")

    edit_with_pins(["bundles"], "reviews,optional,5,bundles,25")
    expect run_command("status") == status_with("optional", "")

    write_file("features.csv", waiting_table.replace("load:stock", "load:stok"))
    expect run_command("status") == status_with("optional", "")

    remove_file("features.csv")
    expect run_command("status") == status_with("optional", "")
  })
}

test "status does without dimmer.json" {
  in_shop(() => {
    edit_with_pins(["bundles"], "reviews,optional,5,,25")
    if each(true, false) { remove_file("dimmer.json") } else { write_file("dimmer.json", "\{") }
    expect run_command("status")
      == status_with("optional", "features.csv is waiting: unpin bundles\n")
  })
}

test "check fails for an edit that waits, and prints nothing else" {
  in_shop(() => {
    edit_with_pins(["bundles"], "reviews,required,5,,25")
    expect run_command("check")
      == CommandResult { exit_code: 1, stderr: "dimmer: features.csv is waiting: unpin bundles\n" }

    _ = run_command("unpin bundles")
    expect run_command("check").exit_code == 0
  })
}

type Subject = recommendations | bundles | reviews
type Pins = List<(Subject, Bool)> where it.size <= 3

test "status and check name pins just when the dimmer waits, and unpinning them ends that" (
  pins: Pins,
) {
  in_shop(() => {
    _ = run_command("pin stock-badges on")
    for (subject, is_on) in pins {
      _ = run_command("pin {subject.name} {if is_on { "on" } else { "off" }}")
    }

    write_file("features.csv", header + each(Edit.all).rows())
    named = run_command("status").stdout.cut_text("features.csv is waiting: unpin ").1 else ""
    expect run_command("check").stderr.trim_prefix("dimmer: features.csv is waiting: unpin ")
      == named

    dimmer = start_command("run")
    wait(1s)
    expect dimmer.stderr().contains("unpin that first") == not named.is_empty()

    for name in named.replace(",", "").words() { expect run_command("unpin {name}").exit_code == 0 }
    wait(6s)
    expect dimmer.stderr().contains("the trouble is over") == not named.is_empty()
  })
}
