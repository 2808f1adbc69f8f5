// Scenes in which a service has several replicas, and some of them fail.
import server/scenarios { Behavior, Peers, set_peer, set_peer_behavior, start_command }
import ../main { in_shop }
import ./shop { Fault, Shop, polls_of, trade_for }
import ./shop_config { list_replicas }
import ./shop_folder { dim_reviews, events, journal, later_events, log_of }

with scenarios
with Peers = Shop {}

test "a rush at the replicas costs one step at a time, and its feature comes back" {
  in_shop(() => {
    list_replicas("a b c")
    _ = start_command("run")
    trade_for(2m)
    expect events() == ""

    Peers.capacity["catalog"] = 80
    trade_for(1m)
    expect events() == "reviews off"

    Peers.capacity["catalog"] = 100
    trade_for(3m)
    expect events() == "reviews off, reviews on, reviews kept"
    expect journal()[2]
      == "reviews kept: it passed its trial; catalog is healthy "
        + "(0 of 18000 responses took over 0.25s, and the limit is 5%), with 3 of 3 replicas measured"
  })
}

test "losing half of the replicas costs nothing, and losing more does" {
  in_shop(() => {
    list_replicas("a b c d")
    _ = start_command("run")
    trade_for(1m)
    set_peer("catalog-a", :down)
    set_peer("catalog-b", :stall)
    trade_for(3m)
    expect events() == ""

    set_peer("catalog-c", :status(503))
    trade_for(40s)
    expect events() == "reviews off"
    expect journal()[0].contains("with 1 of 4 replicas measured (0 of 6000 responses")
    expect journal()[0].contains("and a, b, c silent; a load of 25")
  })
}

test "a trial that knocks over one replica fails, even in its last seconds, and costs no more" {
  in_shop(() => {
    list_replicas("a b c")
    dim_reviews()
    _ = start_command("run")
    trade_for(each(65s, 175s))
    expect later_events() == "reviews on"

    set_peer("catalog-c", each(:down, :stall))
    trade_for(45s)
    expect later_events() == "reviews on, reviews off"
    expect journal()[4].contains("since catalog/c fell silent")
    expect journal()[4].ends_with("its wait is now 116s")

    // It's silent all through the next trial.
    trade_for(5m)
    expect later_events() == "reviews on, reviews off, reviews on, reviews kept"
  })
}

// The peer answers 503, but for a page with no histogram at every fourth poll.
fn crash_loop(peer: Str, polls: Int) {
  for poll in 1..=polls {
    set_peer_behavior(peer, if poll % 4 == 0 { Fault.unused.behavior } else { Fault.busy.behavior })
    trade_for(5s)
  }
}

test "a service in a crash loop is struggling" {
  in_shop(() => {
    dimmer = start_command("run")
    trade_for(1m)
    crash_loop("catalog", 12)
    expect events() == "reviews off"
    expect journal()[0].contains("catalog has stopped answering (HTTP status 503)")
    expect not dimmer.stderr().contains("can't be measured")
  })
}

test "a trial fails if one of two replicas goes into a crash loop" {
  in_shop(() => {
    list_replicas("a b")
    dim_reviews()
    _ = start_command("run")
    trade_for(135s)
    crash_loop("catalog-b", 16)
    expect later_events() == "reviews on, reviews off"
  })
}

test "a trial fails if a replica gives one cut-off page late in it, and then 503 for good" {
  in_shop(() => {
    list_replicas("a b")
    dim_reviews()
    _ = start_command("run")
    trade_for(170s)
    set_peer_behavior("catalog-b", Behavior { body: `seconds_bucket{le="0.2` })
    trade_for(5s)
    set_peer_behavior("catalog-b", Fault.busy.behavior)
    trade_for(1m)
    expect later_events() == "reviews on, reviews off"
  })
}

test "no trial begins in a rush, though the slow replica of two misses every twelfth poll" {
  in_shop(() => {
    list_replicas("a b")
    Peers.capacity["catalog-a"] = 0
    _ = start_command("run")
    for poll in 1..=48 {
      set_peer("catalog-a", if poll % 12 == 0 { :status(503) } else { :ok })
      trade_for(5s)
    }

    expect events() == "reviews off, recommendations off, bundles off"

    set_peer("catalog-a", :ok)
    Peers.capacity["catalog-a"] = 100
    trade_for(1m)
    expect events() == "reviews off, recommendations off, bundles off, recommendations on"
  })
}

test "the log says once when a replica falls silent, and when it's measured again" {
  in_shop(() => {
    list_replicas("a b")
    dimmer = start_command("run")
    trade_for(1m)
    before = log_of(dimmer).size
    for peer in ["catalog-b", "stock"] { set_peer(peer, :status(503)) }
    trade_for(1m)
    for peer in ["catalog-b", "stock"] { set_peer(peer, :ok) }
    trade_for(25s)
    expect log_of(dimmer)[before..].sorted() == [
      "catalog/b has fallen silent (HTTP status 503)",
      "stock has stopped answering (HTTP status 503)",
    ]

    trade_for(1m)
    expect log_of(dimmer)[before + 2..].sorted() == [
      "catalog/b is measured again",
      "stock is healthy (0 of 6000 responses took over 0.25s, and the limit is 5%)",
    ]
  })
}

test "a replica that hangs holds up no other" {
  in_shop(() => {
    list_replicas("a b")
    set_peer("catalog-a", :stall)
    _ = start_command("run")
    trade_for(1m)
    Peers.capacity["catalog"] = 80
    trade_for(15s)
    expect events() == "reviews off"
    expect polls_of("b") >= 15
  })
}
