// Scenes in which the dimmer is stopped, or its machine has trouble with the date or the disk.
import server/scenarios {
  CommandResult, Peers, move_clock, run_command, set_disk_fault, start_command, wait, write_file,
}
import ../main { in_shop }
import ./shop { Shop, shop_table, trade_for }
import ./shop_folder { Loss, events, lose_switches }

with scenarios
with Peers = Shop {}

test "a new run keeps the switches, the trial and the lengthened wait" {
  in_shop(() => {
    first = start_command("run")
    Peers.capacity["catalog"] = 80
    trade_for(150s)
    expect events() == "reviews off, reviews on, reviews off"
    first.signal(:kill)

    second = start_command("run")
    Peers.capacity["catalog"] = 100
    trade_for(115s)
    expect run_command("status").stdout.contains("dimmed, with its wait lengthened to 120s")
    trade_for(1m)
    second.signal(:kill)

    _ = start_command("run")
    trade_for(115s)
    expect run_command("status").stdout.contains("on trial")
    trade_for(15s)
    expect events() == "reviews off, reviews on, reviews off, reviews on, reviews kept"
  })
}

test "a second dimmer, or one with damaged switches, refuses to start" {
  in_shop(() => {
    first = start_command("run")
    wait(1s)
    expect run_command("run") == CommandResult {
      exit_code: 1,
      stderr: "dimmer: another dimmer is running in this folder\n",
    }

    first.signal(:kill)
    write_file("state/switches.json", "")
    expect run_command("run").stderr.contains("switches.json is damaged")
  })
}

test "deleting the switches while no dimmer runs is a reset" {
  in_shop(() => {
    _ = run_command("pin bundles off")
    first = start_command("run")
    trade_for(10s)
    first.signal(:term)
    expect first.wait_for_exit(1s) == 0

    lose_switches(each(Loss.all))
    if each(true, false) { expect run_command("pin reviews on") == CommandResult {} }
    second = start_command("run")
    trade_for(10s)
    expect Peers.off.is_empty() and not second.stderr().contains("was gone")
  })
}

test "a jump in the date neither delays the dimming nor cuts a wait short" {
  in_shop(() => {
    jump = each(-24h, 24h)
    _ = start_command("run")
    trade_for(1m)
    move_clock(jump)
    Peers.capacity["catalog"] = 80
    trade_for(15s)
    move_clock(jump)
    trade_for(45s)
    expect events() == "reviews off"
  })
}

test "the dimmer outlasts a full disk, and then makes the switch that was due" {
  in_shop(() => {
    dimmer = start_command("run")
    trade_for(1m)
    set_disk_fault(:full)
    Peers.capacity["catalog"] = 80
    trade_for(1m)
    expect events() == "" and dimmer.stderr().count("switches.json") == 1

    set_disk_fault(:ok)
    trade_for(10s)
    expect events() == "reviews off" and dimmer.stderr().contains("the trouble is over")
  })
}

test "a switch that a full disk held up is measured from when it was saved" {
  in_shop(() => {
    _ = run_command("pin stock-badges off")
    _ = start_command("run")
    trade_for(1m)
    write_file("features.csv", shop_table.replace("5,,25,", "5,stock-badges,25,"))
    set_disk_fault(:full)
    Peers.capacity["catalog"] = 80
    trade_for(2m)
    expect Peers.off.keys() == ["stock-badges"]

    // Without the reviews there's room enough, so nothing else has to go.
    set_disk_fault(:ok)
    trade_for(2m)
    expect events() == "stock-badges off, stock-badges pinned, reviews off"
  })
}
