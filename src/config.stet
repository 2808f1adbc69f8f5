// The operator's settings, from dimmer.json.
import json { Json }
import system { Setting }
import time
import ./features { Features }
import ./problem { Problem }

pub data Config {
  services: List<Service>,
  poll: Period = 5s,
  window: Period = 30s,  // A service is judged by its responses over this long.
  settle: Pause = 15s,   // A switch has this long to take effect before its measuring begins.
  first_wait: Period = 1m,
  trial: Period = 2m,
}
  where not services.is_empty(), "there has to be a service",
    Set.of(services.map(service => service.name)).size == services.size,
    "two services have the same name"

pub Config is Json {
  poll as "poll_seconds"
  window as "window_seconds"
  settle as "settle_seconds"
  first_wait as "first_wait_seconds"
  trial as "trial_seconds"
}

pub data Service {
  name: Name,
  url: Setting? = none,
  replicas: List<Listing>? = none,  // `probe.list` checks these two.
  metric: Name,
  slow_seconds: Bound,
  max_slow_percent: SlowPercent = 5.0,
  // A window with fewer responses is judged as if fast ones made up the number.
  min_responses: u32 = 100,
  // How much of the table's load on this service one step takes away.
  relief_percent: ReliefPercent = 20,
}

pub Service is Json

// Says what's wrong with a page that lacks the service's histogram.
pub fn Service.absence(self) -> Text { "it has no histogram named {@metric}" }

pub data Listing { name: Text, url: Setting }

pub Listing is Json

pub type Period = time.Seconds where it > 0s, "has to be more than 0"
pub type Pause = time.Seconds where it >= 0s, "can't be negative"
pub type Name = Text where features.is_name(it), "has to be one word"
pub type Bound = F64 where it > 0.0, "has to be more than 0"
pub type SlowPercent = F64 where 0.0 <= it < 100.0, "has to be at least 0 and less than 100"
pub type ReliefPercent = Int where 1 <= it <= 100

// Refuses a misspelled service, whose features would stay on however much it struggled.
pub fn Config.read_table(self, folder: Path) -> Features {
  table = features.read(folder)
  for name, feature in table {
    for service, _ in feature.loads {
      if not @services.any(known => known.name == service) {
        fail Problem { message: "{name} has a load on {service}, which isn't in dimmer.json" }
      }
    }
  }

  table
}
