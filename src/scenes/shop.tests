// The shop that the scenes take place in: its services, its table and its checkout.
import server/scenarios {
  Behavior, FakeResponse, PeerRequest, Peers, read_file, run_command, wait, write_file,
}
import ../helpers
import ./shop_config { Settings, shop_settings, write_settings }
import ./shop_folder { saved_switches }

// The services. Each handles 1,000 requests between polls, and 300 of them are slow if the features
// that are on put more load on it than it has capacity for. A peer such as catalog-a is a replica,
// which has its service's capacity unless it's given its own.
pub shared type Shop {
  pub capacity: Map<Text, Int> = Map.of_pairs([("catalog", 100), ("stock", 100)]),
  pub counts: Map<Text, (Int, Int)> = Map(),
  pub off: Set<Text> = Set(),  // The features that checkout last saw off, or with no switch.
}

pub Shop is Peers {
  fn respond(edit self, request: PeerRequest) -> FakeResponse {
    service = request.peer.cut('-').0
    capacity = @capacity.get(request.peer) else @capacity[service]
    var load = 0
    for name, feature in helpers.table_of(helpers.shop_rows) catch e { panic("{e}") } {
      if not @off.has(name) { load += feature.loads.get(service) else 0 }
    }

    edit counts = @counts.get_or_insert("{request.peer} {request.route}", (0, 0))
    counts = (counts.0 + if load > capacity { 700 } else { 1000 }, counts.1 + 1000)
    FakeResponse {
      body: """
        seconds_bucket\{le="0.25"} {counts.0}
        seconds_bucket\{le="+Inf"} {counts.1}

        """,
    }
  }
}

// A file of scenes needs this line too, which gives each of its tests a new shop.
with Peers = Shop {}

pub const shop_table = helpers.header + helpers.shop_rows
const shop_features: List<Text> = ["recommendations", "bundles", "reviews", "stock-badges"]

// Deletes bundles' row, and makes reviews required.
pub const waiting_table = shop_table
  .replace("bundles,optional,10,recommendations,10,\n", "")
  .replace("reviews,optional", "reviews,required")

// Lets time pass. Checkout reads its switches every five seconds, and never finds a rule broken.
pub fn trade_for(time: Duration) {
  for _ in 0..time.seconds() / 5 {
    wait(5s)
    found = saved_switches() else continue
    Peers.off = Set.of(shop_features.filter(name => found.get(name) != true))
    expect found["basket"] and (found["recommendations"] or not found["bundles"])
  }
}

// Returns how often a replica of the catalog has given its counts.
pub fn polls_of(name: Str) -> Int {
  Peers.counts.filter((key, _) => key.starts_with("catalog-{name} ")).values().sum(c => c.1) / 1000
}

// The ways in which a peer can fail to give its counts, and what `check` says of each.
pub table Fault | behavior: Behavior                  | finding: Str {
  hung          | Behavior { response: :stall }       | "it doesn't answer"
  down          | Behavior { response: :down }        | "it doesn't answer"
  busy          | Behavior { response: :status(503) } | "it doesn't answer: HTTP status 503"
  moved         | Behavior { response: :status(404) } | "its counts can't be read: HTTP status 404"
  html          | Behavior { body: "<html>" }         | "its counts can't be read: its page isn't metrics"
  sign_in       | Behavior { body: "<html>\n" }       | "its counts can't be read: its page isn't metrics"
  unused        | Behavior { body: "up 1\n" }         | "it has no histogram named seconds"
}

// How long a drawn part of a scene lasts.
pub type Polls = Int where 0 <= it <= 10

// A scene can compare the dimmer with a twin in a second folder, which is spared some trouble.
pub const twins: List<Text> = ["twin", "."]

// Gives both folders the shop's files, with short timings, and one board with bundles pinned off.
pub fn set_up_twins() {
  for at, folder in twins {
    // None is a whole number of polls, where a millisecond's lag would put one a poll behind.
    quick = Settings {
      ..shop_settings(page: "{at}"),
      window_seconds: 4,
      settle_seconds: 1,
      first_wait_seconds: 12,
      trial_seconds: 18,
    }

    write_settings(quick, folder)
    write_file("{folder}/features.csv", shop_table)
  }

  _ = run_command("pin bundles off")
  for name in ["switches.json", "journal.log"] {
    write_file("twin/state/{name}", read_file("state/{name}") else panic("the pin wrote it"))
  }
}
