// These tests are scenes, which run the real main on a simulated machine. Those of the dimmer's
// main job are here. The rest are in scenes/, by subject, beside the helpers in scenes/shop*.tests.
import json
import server/scenarios { Peers, run_command, set_peer, set_peer_behavior, start_command }
import ./scenes/shop { Fault, Shop, shop_table, trade_for }
import ./scenes/shop_config { shop_settings }
import ./scenes/shop_folder { events, journal }

with scenarios
with Peers = Shop {}

pub fn in_shop(scene: fn()) {
  settings = json.encode(shop_settings())
  files: [(Str, [u8])] = [("features.csv", shop_table), ("dimmer.json", settings)]
  scenarios.run(main, autostart: false, files: files, scene)
}

test "a rush costs the cheapest feature, which fails a trial and comes back afterward" {
  in_shop(() => {
    dimmer = start_command("run")
    trade_for(2m)
    expect events() == ""

    Peers.capacity["catalog"] = 80
    trade_for(15s)
    expect events() == "reviews off"
    trade_for(90s)
    expect events() == "reviews off, reviews on, reviews off"

    Peers.capacity["catalog"] = 100
    trade_for(80s)
    expect Peers.off.keys() == ["reviews"]
    trade_for(3m)
    expect events() == "reviews off, reviews on, reviews off, reviews on, reviews kept"

    dimmer.signal(:term)
    expect dimmer.wait_for_exit(1s) == 0
    expect dimmer.stderr().count("catalog is struggling") == 2
  })
}

test "a service that hangs loses its features, and holds up no other" {
  in_shop(() => {
    dimmer = start_command("run")
    trade_for(1m)
    set_peer("stock", :stall)
    Peers.capacity["catalog"] = 80
    trade_for(15s)
    expect events() == "reviews off"
    trade_for(30s)
    expect events() == "reviews off, stock-badges off"
    expect journal()[1].contains("stock has stopped answering")

    dimmer.signal(:int)
    expect dimmer.wait_for_exit(1s) == 0
  })
}

test "a page that can't be read costs no features, and allows no trial" {
  in_shop(() => {
    _ = run_command("pin stock-badges off")
    _ = run_command("unpin stock-badges")
    set_peer_behavior("catalog", Fault.html.behavior)
    set_peer_behavior("stock", each(Fault.moved, Fault.sign_in).behavior)
    dimmer = start_command("run")
    trade_for(3m)
    expect events() == "stock-badges off, stock-badges pinned, stock-badges unpinned"
    expect dimmer.stderr().count("can't be measured") == 2
  })
}

test "a service that has gone quiet isn't judged by its last reading" {
  in_shop(() => {
    _ = run_command("pin reviews off")
    _ = run_command("unpin reviews")
    _ = start_command("run")
    trade_for(55s)  // The catalog has a settled, healthy reading, and the wait is nearly over.
    set_peer("catalog", :down)
    trade_for(20s)
    expect events() == "reviews off, reviews pinned, reviews unpinned"
  })
}
