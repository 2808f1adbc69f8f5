// Scenes about the lock files, which keep a second dimmer out of the folder.
import server/scenarios {
  CommandResult, Peers, main_host, read_file, run_command, start_command, wait, write_file,
}
import ../main { in_shop }
import ./shop { Shop, trade_for }
import ./shop_folder {
  EarlierBoard, delete, dim_reviews, events, expect_no_room_for_a_dimmer, later_events, log_of,
  lose_switches, status_of, write_earlier_state,
}

with scenarios
with Peers = Shop {}

test "a second dimmer is refused two polls after both lock files were deleted" {
  in_shop(() => {
    _ = start_command("run")
    wait(11s)
    delete("state/run.lock")
    delete("run.lock")
    trade_for(10s)
    expect_no_room_for_a_dimmer()
  })
}

test "if a second dimmer gets in, the first stands by, and times the trial afresh once that stops" {
  in_shop(() => {
    dim_reviews()
    first = start_command("run")
    wait(1s)
    trade_for(70s)
    expect later_events() == "reviews on"

    delete("state/run.lock")
    delete("run.lock")
    second = start_command("run")
    trade_for(115s)
    expect log_of(first).last() == "another dimmer is running in this folder"

    second.signal(:kill)
    trade_for(115s)
    expect later_events() == "reviews on"
    trade_for(15s)
    expect later_events() == "reviews on, reviews kept"
  })
}

test "a dimmer that can only write in state/ still runs, and takes its lock again after a loss" {
  in_shop(() => {
    _ = run_command("pin bundles off")
    main_host().edit_disk(disk => disk.denied.push("run.lock"))
    _ = start_command("run")
    trade_for(10s)
    lose_switches(:folder)
    trade_for(10s)
    expect Peers.off.keys() == ["bundles"] and read_file("run.lock") is none
    expect run_command("run").stderr == "dimmer: another dimmer is running in this folder\n"
  })
}

test "a lock file that can't be made again is logged, and stops no switch" {
  in_shop(() => {
    dimmer = start_command("run")
    wait(1s)
    delete("state/run.lock")
    main_host().edit_disk(disk => disk.denied.push("state/run.lock"))
    Peers.capacity["catalog"] = 80
    trade_for(1m)
    expect events() == "reviews off"
    expect dimmer.stderr().count("a lock file can't be made again") == 1
  })
}

test "a lock file that nobody holds doesn't hold up the first pin" {
  in_shop(() => {
    write_file("run.lock", "")
    expect run_command("pin reviews off") == CommandResult {}
    expect status_of("reviews") == "off pinned" and status_of("bundles") == "on optional"
  })
}

test "with no lock files, a pin is added to an earlier release's switches" {
  in_shop(() => {
    write_earlier_state(EarlierBoard { off: ["bundles", "reviews"], pinned: ["bundles"] })
    expect run_command("pin reviews on") == CommandResult {}
    expect run_command("status") == CommandResult {
      stdout: """
        basket           on   required
        recommendations  on   optional
        bundles          off  pinned
        reviews          on   pinned

        """,
    }
  })
}
