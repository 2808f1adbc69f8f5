// Scenes in which dimmer.json is edited while the dimmer runs.
import sim
import server/scenarios { Peers, set_peer, start_command, wait }
import ../main { in_shop }
import ./shop { Polls, Shop, polls_of, trade_for }
import ./shop_config {
  Settings, list_replicas, url_of, with_catalog_at, with_replicas, write_settings,
}
import ./shop_folder { events, journal }

with scenarios
with Peers = Shop {}

test "a replica that joins is counted from its first poll, and one that leaves is asked no more" {
  in_shop(() => {
    list_replicas("a b")
    _ = start_command("run")
    trade_for(1m)
    Peers.counts["catalog-c [\"GET\", \"metrics\"]"] = (0, 900_000)  // It has had a slow past.
    list_replicas("a c")
    trade_for(15s)
    asked = polls_of("b")
    trade_for(2m)
    expect events() == "" and polls_of("b") == asked and polls_of("c") > 920

    Peers.capacity["catalog-c"] = 0
    trade_for(20s)
    expect journal()[0].contains("of 12000 responses")
  })
}

test "a slow replica stops counting as it leaves" {
  in_shop(() => {
    list_replicas("a b")
    Peers.capacity["catalog-b"] = 0
    _ = start_command("run")
    trade_for(50s)
    expect events() == "reviews off"

    trade_for(25s)
    list_replicas("a")
    trade_for(5m)
    expect events() == "reviews off, reviews on, reviews kept"
  })
}

test "a deploy that replaces every replica, one by one or all at once, costs nothing" {
  in_shop(() => {
    list_replicas("a b")
    _ = start_command("run")
    trade_for(1m)
    if each(true, false) {
      set_peer("catalog-a", :down)
      trade_for(1m)
      list_replicas("c b")
      trade_for(15s)
    }

    set_peer("catalog-b", :down)
    list_replicas("c d")
    trade_for(3m)
    expect events() == "" and polls_of("d") > 30
  })
}

// Returns the second by which each event had happened, in a rush that ends at the first switch.
fn timeline(lists: [Str]) -> List<Int> {
  var seconds = List<Int>()
  list_replicas("a b")
  Peers.capacity["catalog"] = 80
  dimmer = start_command("run")
  wait(2s)
  for tick in 1..=50 {
    if tick % 3 == 0 { list_replicas(lists[tick / 3 % lists.size]) }
    trade_for(5s)
    if journal().size > seconds.size { seconds.push(5 * tick) }
    if not seconds.is_empty() { Peers.capacity["catalog"] = 100 }
  }

  dimmer.signal(:kill)
  seconds
}

test "edits to the list restart no settling, wait or trial" {
  in_shop(() => {
    lists: List<Str> = if each(true, false) { ["a b"] } else { ["a b", "c b a", "b d a"] }
    expect timeline(lists) == [45, 105, 225]
    expect events() == "reviews off, reviews on, reviews kept"
  })
}

test "a url can be moved, or become a list, while the dimmer runs" {
  in_shop(() => {
    write_settings(with_catalog_at(url_of("catalog-a")))
    _ = start_command("run")
    trade_for(1m)
    Peers.capacity["catalog-b"] = 0
    is_list = each(true, false)
    if is_list { list_replicas("b") } else { write_settings(with_catalog_at(url_of("catalog-b"))) }

    trade_for(50s)
    census = if is_list { ", with 1 of 1 replica measured" } else { "" }
    expect journal()[0].starts_with(
      "reviews off: catalog is struggling "
        + "(1800 of 6000 responses took over 0.25s, and the limit is 5%){census}; a load"
    )
  })
}

test "a mistake in an edit is logged, and the last good lists stay in use until it's mended" {
  in_shop(() => {
    list_replicas("a")
    dimmer = start_command("run")
    trade_for(10s)
    list_replicas("b")
    trade_for(20s)
    (mistaken, logged) = each(
      (with_replicas("c c"), "two replicas of catalog have the same name"),
      (Settings { ..with_replicas("c"), window_seconds: 0 }, "more than 0"),
    )

    write_settings(mistaken)
    before = ["a", "b"].map(name => polls_of(name))
    trade_for(3m)
    expect dimmer.stderr().contains(logged) and polls_of("c") == 0
    expect polls_of("a") == before[0] and polls_of("b") >= before[1] + 35

    list_replicas("c")
    trade_for(20s)
    expect polls_of("c") > 0
  })
}

test "other settings, and adding or removing a service, wait for a restart" {
  in_shop(() => {
    list_replicas("a")
    _ = start_command("run")
    trade_for(1m)
    var edited = Settings { ..with_replicas("b"), window_seconds: 600 }
    edited.services[1].name = "search"
    for edit service in edited.services {
      service.metric = "other"
      service.max_slow_percent = 90
    }

    write_settings(edited)
    trade_for(1m)
    expect polls_of("b") > 0

    for service in ["catalog", "stock"] { Peers.capacity[service] = 80 }
    trade_for(20s)
    expect Peers.off == Set.of(["reviews", "stock-badges"])
  })
}

type Spare = c | d
type Mishap = hang(Spare) | refuse(Spare) | recover(Spare) | list(has_c: Bool, has_d: Bool)
type Mishaps = List<(Mishap, Polls)> where it.size <= 5

// The pollers, the watcher and the task that acts all run at once, in an order that's drawn too.
test "whatever becomes of up to half of the replicas, and of their listing, no feature goes" (
  mishaps: Mishaps,
) {
  set_time_limit(120s)
  in_shop(() => {
    list_replicas("a b c d")
    _ = start_command("run")
    trade_for(45s)
    simulate(only: [], () => {
      sim.set_max_delay(20ms)
      for (mishap, polls) in mishaps {
        match mishap {
          :hang(spare) => set_peer("catalog-{spare.name}", :stall, optional: true)
          :refuse(spare) => set_peer("catalog-{spare.name}", :down, optional: true)
          :recover(spare) => set_peer("catalog-{spare.name}", :ok, optional: true)
          :list(has_c, has_d) =>
            list_replicas("a b {if has_c { "c" } else { "" }} {if has_d { "d" } else { "" }}")
        }

        trade_for(5s * polls)
      }
    })

    expect events() == ""
    Peers.capacity["catalog"] = 80
    trade_for(20s)
    expect events() == "reviews off"
  })
}
