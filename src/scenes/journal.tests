// Scenes in which the journal is moved, blocked or interrupted.
import server/scenarios {
  Peers, read_file, remove_file, run_command, start_command, wait, write_file,
}
import ../main { in_shop }
import ./shop { Shop, set_up_twins, trade_for, twins }
import ./shop_config { Settings, shop_settings, write_settings }
import ./shop_folder {
  Obstacle, delete, events, journal, link_journal, read_journal, status_of, switches, with_obstacle,
}

with scenarios
with Peers = Shop {}

test "a journal that has been moved away starts again" {
  in_shop(() => {
    _ = run_command("pin reviews off")
    remove_file("state/journal.log")
    _ = run_command("unpin reviews")
    expect journal() == ["reviews unpinned: a person's choice"]
  })
}

test "a journal that can't be written doesn't stop the dimming, and its lines are kept" {
  in_shop(() => {
    write_file("state/journal.log/in-the-way", "")
    dimmer = start_command("run")
    Peers.capacity["catalog"] = 80
    trade_for(1m)
    expect Peers.off.keys() == ["reviews"]
    expect dimmer.stderr().count("the journal has to catch up later") == 1
    expect (read_file("state/switches.json") else "").contains("reviews off: catalog is struggling")
  })
}

test "with a folder in the journal's place, a pin is made and the trouble is reported" {
  in_shop(() => {
    write_file("state/journal.log/keep", "")
    for pin in ["recommendations off", "reviews off --for 2h"] {
      pinned = run_command("pin {pin}")
      expect pinned.exit_code == 1 and pinned.stdout == "" and pinned.stderr.contains("journal")
    }

    expect run_command("status").stdout == """
      basket           on   required
      recommendations  off  pinned
      bundles          off  dimmed
      reviews          off  pinned, 120m left
      stock-badges     on   optional

      """
  })
}

test "with the journal linked out of state/, the switches move and their lines wait" {
  in_shop(() => {
    _ = run_command("pin stock-badges on --for 20s")
    write_file("logs/j.log", "")
    remove_file("state/journal.log")
    link_journal("../logs/j.log")
    dimmer = start_command("run")
    Peers.capacity["catalog"] = 80
    trade_for(1m)
    expect status_of("reviews") == "off dimmed" and status_of("stock-badges") == "on optional"
    expect dimmer.stderr().count("the journal has to catch up later") == 1

    pinned = run_command("pin bundles off")
    expect pinned.exit_code == 1 and pinned.stderr.contains("the journal has to catch up later")
    expect status_of("bundles") == "off pinned"

    delete("state/journal.log")
    trade_for(10s)
    expect events() == "stock-badges unpinned, reviews off, bundles off, bundles pinned"
  })
}

type Deed = rush | calm | timed_pin
type Deeds = List<(Obstacle, Deed)> where it.size <= 3

// The twin's journal is left alone.
test "whatever is wrong with the journal, each switch moves on time and is told once in the end" (
  deeds: Deeds,
) {
  set_time_limit(120s)
  in_shop(() => {
    set_up_twins()
    for folder in twins { _ = start_command("-C {folder} run") }
    wait(2s)
    for (obstacle, deed) in deeds {
      with_obstacle(obstacle, () => {
        if deed is :timed_pin {
          pins = twins.map(folder => start_command("-C {folder} pin reviews on --for 6s"))
          exit_code = if obstacle is :nothing { 0 } else { 1 }
          expect pins[0].wait_for_exit(100ms) == 0 and pins[1].wait_for_exit(100ms) == exit_code
        } else {
          for _, edit capacity in Peers.capacity {
            capacity = if deed is :rush { 0 } else { 100 }
          }
        }

        for _ in 0..4 {
          trade_for(5s)
          expect run_command("status") == run_command("-C twin status")
        }
      })
    }

    trade_for(5s)
    expect journal() == journal("twin")
  })
}

test "whatever fails, the journal tells of a switch once if it happened, and otherwise never" {
  in_shop(() => {
    _ = run_command("pin stock-badges on")
    _ = simulate(() => run_command("pin reviews off"))
    expect run_command("unpin stock-badges").exit_code == 0

    var expected: List<Text> = ["stock-badges pinned: a person's choice"]
    if run_command("status").stdout.contains("off") {
      expected += ["reviews off: a person's choice", "reviews pinned: a person's choice"]
    }

    expect journal() == expected + ["stock-badges unpinned: a person's choice"]
  })
}

// Returns the switches as the journal tells them, and checks that it tells of no switch twice.
fn switches_by_journal() -> Map<Text, Bool> {
  var told = Map<Text, Bool>()
  for line in read_journal() {
    is_on = line.position() else continue
    expect told.get(line.subject) != is_on
    told[line.subject] = is_on
  }

  told
}

test "whatever fails while the dimmer and a person both switch, the journal explains it all" {
  set_time_limit(120s)
  in_shop(() => {
    write_settings(Settings { ..shop_settings(), window_seconds: 4, settle_seconds: 0 })
    Peers.capacity["catalog"] = 0
    dimmer = start_command("run")
    wait(4s)
    simulate(() => {
      wait(1s)
      _ = run_command("pin stock-badges off")
      wait(15s)
    })

    dimmer.signal(:kill)
    _ = start_command("run")
    expect run_command("pin stock-badges off").exit_code == 0
    trade_for(30s)
    expect Peers.off == Set.of(["recommendations", "bundles", "reviews", "stock-badges"])
    expect switches_by_journal() == switches()
  })
}
