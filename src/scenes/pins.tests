// Scenes of `pin` and `unpin`.
import server/scenarios {
  CommandResult, Peers, check_all_or_nothing, check_concurrent, read_file, run_command,
  start_command, write_file,
}
import ../main { in_shop }
import ./shop { Shop, trade_for }
import ./shop_folder { EarlierBoard, is_refusal, journal, switches, write_earlier_state }

with scenarios
with Peers = Shop {}

test "a pin reaches checkout's file, the status and the journal" {
  in_shop(() => {
    expect run_command("status").stderr == "dimmer: there are no switches here yet\n"
    expect run_command("pin recommendations off --why 'bad\ndata'") == CommandResult {}
    expect run_command("status").stdout == """
      basket           on   required
      recommendations  off  pinned
      bundles          off  dimmed
      reviews          on   optional
      stock-badges     on   optional

      """

    expect not switches()["bundles"] and switches()["reviews"]

    expect run_command("unpin recommendations") == CommandResult {}
    expect journal() == [
      "recommendations off: a person's choice (bad data)",
      "bundles off: it can't be on without recommendations",
      "recommendations pinned: a person's choice (bad data)",
      "recommendations unpinned: a person's choice",
    ]
  })
}

test "a pin that's refused changes nothing" {
  in_shop(() => {
    expect run_command("pin basket off")
      == CommandResult { exit_code: 1, stderr: "dimmer: basket is required, so it's always on\n" }
    expect run_command("pin reviews sideways").exit_code == 2
    expect read_file("state/switches.json") is none and read_file("state/journal.log") is none
  })
}

test "a feature on trial has to be pinned on before one that needs it, and that ends the trial" {
  in_shop(() => {
    write_earlier_state(EarlierBoard {
      off: ["bundles", "reviews"],
      trial: "recommendations",
      waits: Map.of_pairs([("reviews", 240)]),
    })

    on_trial = """
      basket           on   required
      recommendations  on   on trial
      bundles          off  dimmed
      reviews          off  dimmed, with its wait lengthened to 240s

      """
    expect run_command("status") == CommandResult { stdout: on_trial }
    expect is_refusal(run_command("pin bundles on"), "recommendations")
    expect run_command("pin recommendations on") == CommandResult {}
    expect run_command("status") == CommandResult { stdout: on_trial.replace("on trial", "pinned") }
  })
}

test "neither a required feature, nor one that a pinned one needs, can be pinned off" {
  in_shop(() => {
    write_earlier_state(EarlierBoard { pinned: ["bundles"] })
    expect is_refusal(run_command("pin recommendations off"), "bundles")
    expect is_refusal(run_command("pin basket off"), "required")
  })
}

test "a damaged file of switches is reported and left alone" {
  in_shop(() => {
    damaged = each(`{`, `{"switches": {"basket": tr`)
    write_file("state/switches.json", damaged)
    expect is_refusal(run_command("pin reviews off"), "switches.json is damaged")
    expect read_file("state/switches.json") == damaged
  })
}

test "the dimmer works around pins that are made while it runs" {
  in_shop(() => {
    _ = start_command("run")
    expect run_command("pin bundles on").exit_code == 0
    expect run_command("pin stock-badges off").exit_code == 0
    Peers.capacity["catalog"] = 0
    trade_for(5m)
    expect Peers.off == Set.of(["reviews", "stock-badges"])

    expect run_command("unpin bundles").exit_code == 0
    trade_for(15s)
    expect Peers.off == Set.of(["recommendations", "bundles", "reviews", "stock-badges"])
  })
}

table Concurrent | arguments: Str {
  pin_on         | "pin bundles on"
  pin_off        | "pin recommendations off"
  status         | "status"
}

test "two commands at once act as if one ran after the other" (
  first: Concurrent,
  second: Concurrent,
) {
  in_shop(() => check_concurrent(first.arguments, second.arguments, reads: ["status"]))
}

test "whatever fails, a pin happens completely or not at all" {
  in_shop(() => check_all_or_nothing("pin recommendations off", reads: ["status"]))
}
