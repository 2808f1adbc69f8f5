// Scenes of pins that run out.
import server/scenarios {
  CommandResult, Peers, move_clock, read_file, run_command, set_peer, start_command, wait,
  write_file,
}
import sim
import ../main { in_shop }
import ./shop { Shop, trade_for, waiting_table }
import ./shop_folder {
  EarlierBoard, Loss, dim_reviews, events, journal, later_events, lose_switches, status_of,
  write_earlier_state,
}

with scenarios
with Peers = Shop {}

test "pins on an earlier release's switches take a time, and a new pin replaces it" {
  in_shop(() => {
    write_earlier_state(EarlierBoard { off: ["bundles", "reviews"], pinned: ["bundles"] })

    expect run_command("pin reviews on --for 2h --why promotion") == CommandResult {}
    expect run_command("pin recommendations off --for 180s") == CommandResult {}
    expect run_command("pin bundles off --for 0m").exit_code == 2
    expect run_command("status") == CommandResult {
      stdout: """
        basket           on   required
        recommendations  off  pinned, 3m left
        bundles          off  pinned
        reviews          on   pinned, 120m left

        """,
    }

    expect run_command("pin recommendations off") == CommandResult {}
    expect run_command("pin bundles off --for 720h") == CommandResult {}
    expect run_command("pin reviews off --for 43201m").exit_code == 2
    expect run_command("status") == CommandResult {
      stdout: """
        basket           on   required
        recommendations  off  pinned
        bundles          off  pinned, 43200m left
        reviews          on   pinned, 120m left

        """,
    }

    expect journal() == [
      "reviews on: a person's choice (promotion), for 2h",
      "reviews pinned: a person's choice (promotion), for 2h",
      "recommendations off: a person's choice, for 180s",
      "recommendations pinned: a person's choice, for 180s",
      "recommendations pinned: a person's choice",
      "bundles pinned: a person's choice, for 720h",
    ]
  })
}

test "a wrong length, or a timed pin that's refused, changes nothing" {
  in_shop(() => {
    _ = run_command("pin bundles on --for 1h")
    _ = run_command("pin recommendations on --for 1h")
    before = (read_file("state/switches.json"), journal())
    for wrong in ["", "''", "2", "1.5h", "2d", "-2h", "721h"] {
      expect run_command("pin bundles off --for {wrong}").exit_code == 2
    }

    expect run_command("unpin bundles --for 2h").exit_code == 2
    for refused in ["basket on", "nothing on", "recommendations off"] {
      expect run_command("pin {refused} --for 2h").exit_code == 1
    }

    expect (read_file("state/switches.json"), journal()) == before
  })
}

test "status rounds a pin's time up to whole minutes, and stays at 0m while no dimmer runs" {
  in_shop(() => {
    _ = run_command("pin reviews off --for 121s")
    for (passing, left) in [(0s, 3), (2s, 2), (118s, 1), (2s, 0), (1000h, 0)] {
      move_clock(passing)
      expect status_of("reviews") == "off pinned, {left}m left"
    }

    expect run_command("unpin reviews") == CommandResult {}
    expect status_of("reviews") == "off dimmed"
  })
}

test "once its pin runs out, a feature can be dimmed, or be tried" {
  in_shop(() => {
    _ = start_command("run")
    _ = run_command("pin reviews on --for 3m")
    _ = run_command("pin stock-badges off --for 3m")
    _ = run_command("pin bundles on")
    Peers.capacity["catalog"] = 80
    trade_for(175s)
    expect events() == "reviews pinned, stock-badges off, stock-badges pinned, bundles pinned"

    trade_for(15s)
    expect journal()[4..6]
      == ["reviews", "stock-badges"].map(name => { "{name} unpinned: its pin has run out" })

    expect status_of("reviews") == "off dimmed" and status_of("stock-badges") == "on on trial"
    expect status_of("bundles") == "on pinned"
  })
}

test "restarts, and services that hang, neither lengthen nor shorten a pin" {
  in_shop(() => {
    if each(true, false) {
      for peer in ["catalog", "stock"] { set_peer(peer, :stall) }
    }

    _ = run_command("pin reviews on --for 100s")
    is_killed = each(true, false)
    for _ in 0..2 {
      dimmer = start_command("run")
      wait(20s)
      dimmer.signal(if is_killed { :kill } else { :term })
      wait(20s)
    }

    _ = start_command("run")
    wait(19s)
    expect status_of("reviews") == "on pinned, 1m left"
    wait(11s)
    expect journal().has("reviews unpinned: its pin has run out")
  })
}

test "a pin goes by the date, whether that passes under a running dimmer or before it starts" {
  in_shop(() => {
    _ = run_command("pin reviews on --for 2h")
    is_running = each(true, false)
    if is_running { _ = start_command("run") }
    for jump in [-24h, 25h, 1h] {
      wait(10s)
      expect events() == "reviews pinned"
      move_clock(jump)
    }

    if not is_running { _ = start_command("run") }
    wait(10s)
    expect status_of("reviews") == "on optional"
  })
}

test "an edit that waits for a pin is taken up as that runs out" {
  in_shop(() => {
    _ = run_command("pin bundles off --for 1m")
    write_file("features.csv", waiting_table)
    _ = start_command("run")
    trade_for(55s)
    expect run_command("status").stdout.ends_with("features.csv is waiting: unpin bundles\n")
    trade_for(10s)
    expect events() == "bundles off, bundles pinned, bundles unpinned, bundles removed"
  })
}

test "a pin keeps its time if the switches are lost under a running dimmer" {
  in_shop(() => {
    _ = run_command("pin reviews on --for 1m")
    _ = start_command("run")
    trade_for(10s)
    lose_switches(each(Loss.all))
    trade_for(45s)
    expect status_of("reviews") == "on pinned, 1m left"
    trade_for(15s)
    expect status_of("reviews") == "on optional"
  })
}

test "a dimmed feature goes off again as its pin runs out, and waits from then for its trial" {
  in_shop(() => {
    dim_reviews()
    _ = run_command("pin reviews on --for 1m")
    first = start_command("run")
    trade_for(30s)
    first.signal(:kill)
    _ = run_command("pin reviews on --for 2m")
    _ = start_command("run")
    trade_for(115s)
    expect status_of("reviews") == "on pinned, 1m left"

    trade_for(1m)
    expect status_of("reviews") == "off dimmed"
    expect journal()[6..] == [
      "reviews unpinned: its pin has run out",
      "reviews off: its pin has run out, and it hasn't passed a trial",
    ]

    trade_for(20s)
    expect status_of("reviews") == "on on trial"
  })
}

test "a pin that comes and goes between two polls still starts the wait again" {
  in_shop(() => {
    dim_reviews()
    _ = start_command("run")
    wait(51s)
    _ = run_command("pin reviews on --for 1s")
    trade_for(1m)
    expect later_events() == "reviews on, reviews pinned, reviews unpinned, reviews off"
    trade_for(15s)
    expect status_of("reviews") == "on on trial"
  })
}

test "a feature that was made required while no dimmer ran doesn't go off with its pin" {
  in_shop(() => {
    dim_reviews()
    _ = run_command("pin reviews on --for 1m")
    if each(true, false) { _ = run_command("pin bundles off") }
    write_file("features.csv", waiting_table)
    move_clock(1h)
    _ = start_command("run")
    trade_for(10s)
    expect events().contains("reviews unpinned, reviews kept")
    expect not later_events().contains("reviews off")
  })
}

test "pins that are renewed just as the dimmer lifts them last their new time" {
  in_shop(() => {
    dim_reviews()
    names = ["reviews", "bundles"]
    for name in names { _ = run_command("pin {name} on --for 3s") }
    _ = start_command("run")
    wait(4990ms)
    simulate(only: [], () => {
      sim.set_max_delay(20ms)
      pins = names.map(name => start_command("pin {name} on --for 20s"))
      for pin in pins { expect pin.wait_for_exit(5s) == 0 }
    })

    wait(15s)
    for name in names { expect status_of(name) == "on pinned, 1m left" }
    wait(15s)
    expect status_of("reviews") == "off dimmed" and status_of("bundles") == "on optional"
  })
}

test "whatever fails as a pin runs out, its feature goes off, and the journal says so once" {
  set_time_limit(120s)
  in_shop(() => {
    dim_reviews()
    _ = run_command("pin reviews on --for 3s")
    dimmer = start_command("run")
    wait(4s)
    simulate(() => wait(2s))

    dimmer.signal(:kill)
    move_clock(1000h)  // The date may have been put back.
    _ = start_command("run")
    trade_for(10s)
    expect later_events() == "reviews on, reviews pinned, reviews unpinned, reviews off"
    expect status_of("reviews") == "off dimmed"
  })
}
