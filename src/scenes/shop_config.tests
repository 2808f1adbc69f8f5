// The shop's dimmer.json, for the scenes to write.
import json { Json }
import server/scenarios { peer_address, write_file }

// dimmer.json as a person writes it, mistakes and all. What's none is left out.
pub data Settings {
  services: List<ServiceSettings>,
  poll_seconds: Int? = none,
  window_seconds: Int? = none,
  settle_seconds: Int? = none,
  first_wait_seconds: Int? = none,
  trial_seconds: Int? = none,
}

pub data ServiceSettings {
  name: Text,
  url: Text? = none,
  replicas: List<Listing>? = none,
  metric: Text = "seconds",
  slow_seconds: F64 = 0.25,
  max_slow_percent: Int? = none,
}

pub data Listing { name: Text, url: Text }

pub Settings is Json

pub fn url_of(peer: Str, page: Str = "metrics") -> Text { "{peer_address(peer)}/{page}" }

// Returns the shop's settings, with the default timings. Each page has counts of its own.
pub fn shop_settings(page: Str = "metrics") -> Settings {
  Settings {
    services: ["catalog", "stock"].map(name => ServiceSettings { name, url: url_of(name, page) }),
  }
}

pub fn write_settings(settings: Settings, folder: Str = ".") {
  write_file("{folder}/dimmer.json", json.encode(settings))
}

pub fn catalog_replicas(names: Str) -> List<Listing> {
  names.words().map(name => Listing { name, url: url_of("catalog-{name}") })
}

// Returns the shop's settings, with these in place of the catalog's url. Each time is a little
// short of its default, a whole number of polls, to which a millisecond's lag would add another.
pub fn with_catalog_at(url: Text? = none, replicas: List<Listing>? = none) -> Settings {
  Settings {
    services: [ServiceSettings { name: "catalog", url, replicas }, shop_settings().services[1]],
    window_seconds: 28,
    settle_seconds: 13,
    first_wait_seconds: 58,
    trial_seconds: 118,
  }
}

pub fn with_replicas(names: Str) -> Settings { with_catalog_at(replicas: catalog_replicas(names)) }

pub fn list_replicas(names: Str) { write_settings(with_replicas(names)) }
