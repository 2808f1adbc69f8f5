// Scenes in which switches.json goes from under a running dimmer, with or without its locks.
import server/scenarios {
  CommandResult, Peers, read_file, run_command, set_disk_fault, start_command, wait, write_file,
}
import sim
import ../main { in_shop }
import ./shop { Polls, Shop, set_up_twins, shop_table, trade_for, twins }
import ./shop_config { Settings, shop_settings, write_settings }
import ./shop_folder {
  EarlierBoard, Loss, delete, events, expect_no_room_for_a_dimmer, journal, log_of, lose_switches,
  read_journal, status_of, switches, with_obstacle, write_earlier_state,
}

with scenarios
with Peers = Shop {}

test "a running dimmer writes its switches again if they're deleted, and logs that" {
  in_shop(() => {
    _ = run_command("pin bundles off")
    dimmer = start_command("run")
    Peers.capacity["catalog"] = 80
    trade_for(150s)
    expect run_command("status").stdout.contains("dimmed, with its wait lengthened to 120s")

    saved = read_file("state/switches.json")
    lose_switches(each(Loss.all))
    trade_for(10s)
    expect read_file("state/switches.json") == saved
    expect dimmer.stderr().count("state/switches.json was gone, so it has been written again") == 1
    expect run_command("run").stderr == "dimmer: another dimmer is running in this folder\n"
  })
}

// What happens after a loss, before the dimmer's next poll.
type Sequel = nothing | pin | second_dimmer | restart

// The twin is a second folder, where all the same things happen apart from the loss.
test "whenever the switches are lost, and whatever follows, nothing else comes of it" (
  loss: Loss,
  sequel: Sequel,
  rush: Polls,
  calm: Polls,
) {
  set_time_limit(120s)
  in_shop(() => {
    set_up_twins()
    dimmers = twins.map(folder => start_command("-C {folder} run"))
    wait(2s)
    Peers.capacity["catalog"] = 80
    trade_for(5s * rush)
    Peers.capacity["catalog"] = 100
    trade_for(5s * calm)
    expect read_file("state/switches.json") == read_file("twin/state/switches.json")

    lose_switches(loss)
    for at, folder in twins {
      match sequel {
        :nothing => {}
        :pin => expect run_command("-C {folder} pin stock-badges off") == CommandResult {}
        :second_dimmer => expect start_command("-C {folder} run").wait_for_exit(100ms) == 1
        :restart => {
          dimmers[at].signal(:term)
          expect dimmers[at].wait_for_exit(100ms) == 0
          _ = start_command("-C {folder} run")
        }
      }
    }

    expect not (read_file("state/switches.json") else "").contains(`"bundles": true`)
    wait(1s)
    for _ in 0..6 {
      trade_for(5s)
      expect read_file("state/switches.json") == read_file("twin/state/switches.json")
    }
  })
}

test "a pin isn't made on a new board while the dimmer has yet to write the lost one" {
  in_shop(() => {
    write_settings(Settings { ..shop_settings(), poll_seconds: 60 })
    _ = run_command("pin bundles off")
    _ = start_command("run")
    wait(1s)
    lose_switches(each(Loss.all))
    expect run_command("pin reviews off") == CommandResult {
      exit_code: 1,
      stderr: "dimmer: state/switches.json is gone, so try again once the dimmer has written it\n",
    }

    trade_for(1m)
    expect Peers.off.keys() == ["bundles"]
  })
}

test "several pins at once, just after a loss, are all added to the old one" {
  in_shop(() => {
    _ = run_command("pin bundles off")
    _ = start_command("run")
    wait(1s)
    lose_switches(each(Loss.all))
    simulate(only: [], () => {
      sim.set_max_delay(20ms)
      pins = ["reviews", "stock-badges"].map(name => start_command("pin {name} off"))
      for pin in pins { expect pin.wait_for_exit(7s) == 0 }
    })

    expect run_command("status").stdout.count("off  pinned") == 3
  })
}

test "lost switches are kept in mind until there's room to write them" {
  in_shop(() => {
    _ = run_command("pin bundles off")
    dimmer = start_command("run")
    trade_for(10s)
    lose_switches(each(Loss.all))
    set_disk_fault(:full)
    trade_for(20s)
    expect not dimmer.stderr().contains("written again")

    set_disk_fault(:ok)
    trade_for(10s)
    expect Peers.off.keys() == ["bundles"] and dimmer.stderr().count("written again") == 1
  })
}

test "deleting state/ and run.lock, and pinning at once, undoes no earlier pin" {
  in_shop(() => {
    dimmer = start_command("run")
    _ = run_command("pin bundles off")
    wait(11s)
    saved = read_file("state/switches.json")
    delete("state")
    delete("run.lock")
    _ = run_command("pin reviews on")
    trade_for(10s)
    expect status_of("bundles") == "off pinned"
    expect read_file("state/switches.json") == saved

    reason = "state/switches.json was gone and begun afresh, so it has been written again as it was"
    expect log_of(dimmer) == [reason, "the new pin on reviews is lost, so make it again"]
    expect journal() == [
      "reviews pinned: a person's choice",
      "bundles off: {reason}",
      "reviews unpinned: its new pin is lost, since {reason}",
    ]
  })
}

test "the log quotes a lost pin's feature if its name isn't a plain word" {
  in_shop(() => {
    write_file("features.csv", shop_table + "\ntips&tricks,optional,1,,,")
    dimmer = start_command("run")
    wait(1s)
    delete("state")
    delete("run.lock")
    _ = run_command("pin 'tips&tricks' on")
    trade_for(10s)
    expect log_of(dimmer).last() == `the new pin on "tips&tricks" is lost, so make it again`
  })
}

test "an earlier release's board is put back too, and the new board's waiting lines are kept" {
  in_shop(() => {
    write_earlier_state(EarlierBoard { off: ["bundles"], pinned: ["bundles"] })
    _ = start_command("run")
    wait(1s)
    delete("state")
    delete("run.lock")
    with_obstacle(:forbidden, () => { _ = run_command("pin bundles on") })
    trade_for(10s)
    expect status_of("bundles") == "off pinned"
    expect events() == "bundles pinned, bundles off, bundles pinned"
  })
}

type LockFate = deleted | replaced | kept
data Sweep { loss: Loss?, inner_lock: LockFate, outer_lock: LockFate }
type Sweeps = List<(Sweep, Sequel)> where it.size <= 3

fn clean_up(sweep: Sweep) {
  if sweep.loss is some(loss) { lose_switches(loss) }
  if sweep.inner_lock is not :kept { delete("state/run.lock") }
  if sweep.inner_lock is :replaced { write_file("state/run.lock", "") }
  if sweep.outer_lock is not :kept { delete("run.lock") }
  if sweep.outer_lock is :replaced { write_file("run.lock", "") }
}

// The journal may have been lost, but what it last says of each switch has to be so.
fn expect_journal_is_true() {
  lines = read_journal()
  for name, is_on in switches() {
    told = lines.last_where(line => line.subject == name and line.position() is not none)
    if told is some(line) { expect line.position() == is_on }
  }
}

test "whichever of its files go, two polls later the dimmer has its pins and its folder back" (
  sweeps: Sweeps,
) {
  set_time_limit(120s)
  in_shop(() => {
    _ = run_command("pin bundles off")
    var dimmer = start_command("run")
    wait(1s)
    for round, (sweep, sequel) in sweeps {
      logged = dimmer.stderr().size
      clean_up(sweep)
      match sequel {
        :nothing => {}
        :second_dimmer => {
          second = start_command("run")
          trade_for(10s)
          expect status_of("bundles") == "off pinned"
          second.signal(:kill)
        }
        :pin | :restart => {
          position = if round % 2 == 0 { "off" } else { "on" }
          expect run_command("pin reviews {position}") == CommandResult {}
          if sequel is :restart { dimmer.signal(:term) }
          trade_for(10s)
          is_lost = dimmer.stderr()[logged..].contains("the new pin on reviews is lost")
          expect (status_of("reviews") == "{position} pinned") == not is_lost
          expect sweep.loss is not none or not is_lost
          if sequel is :restart { dimmer = start_command("run") }
        }
      }

      trade_for(10s)
      expect status_of("bundles") == "off pinned"
      expect_journal_is_true()
      expect_no_room_for_a_dimmer()
    }

    Peers.capacity["stock"] = 0
    trade_for(1m)
    expect Peers.off.has("stock-badges")
  })
}
