// Asks a replica of a service for its response time counts.
import client
import settings
import system { Setting }
import web
import ./config { Service }
import ./features
import ./histogram { Series }
import ./problem { Problem }

pub data Probe { replica: ReplicaId, url: Url }

// Each service's probes, by its name and in the listed order.
pub type Lists = Map<Text, List<Probe>>

// A service that gives a `url` has one replica, with no name.
pub data ReplicaId { service: Text, name: Text?, address: Text }

pub fn ReplicaId.label(self) -> Text {
  if @name is some(name) { "{@service}/{name}" } else { @service }
}

pub type Answer =
  | counted(Series)
  // Many services don't list a histogram until they've had a request.
  | absent(Text)
  // The service may be too busy to answer.
  | silent(Text)
  // The fault is in a setting or in the page, and says nothing of the service's load.
  | unreadable(Text)

pub fn for_services(services: [Service]) -> Lists {
  Map.of(services, service => (service.name, list(service)))
}

fn list(service: Service) -> List<Probe> {
  if service.url is some(url) and service.replicas is none { return [Probe(service, none, url)] }
  (none, some(listed)) = (service.url, service.replicas) else fail Problem {
    message: "{service.name} has to have either a url or replicas, and not both",
  }

  if listed.is_empty() {
    fail Problem { message: "{service.name} has to have a replica" }
  }

  if not listed.all(listing => features.is_name(listing.name)) {
    fail Problem { message: "the name of each replica of {service.name} has to be one word" }
  }

  if Set.of(listed.map(listing => listing.name)).size < listed.size {
    fail Problem { message: "two replicas of {service.name} have the same name" }
  }

  probes = listed.map(listing => Probe(service, listing.name, listing.url))
  if Set.of(probes.map(probe => probe.replica.address)).size < probes.size {
    fail Problem { message: "two replicas of {service.name} have the same address" }
  }

  probes
}

fn Probe.new(service: Service, name: Text?, setting: Setting) -> Probe {
  // Two spellings of one address would have its responses counted twice.
  address = copy Str(client.normalize_url(setting))
  replica = ReplicaId { service: service.name, name, address }
  url = settings.parse_url(setting)
    else fail Problem { message: "the url of {replica.label()} has to be an http or https address" }

  Probe { replica, url }
}

pub fn Probe.ask(self, service: Service, timeout: Duration) -> Answer {
  // Small servers often end a page just by closing the connection, even over TLS.
  request = web.Request {
    headers: [("accept", "text/plain")],
    timeout,
    allow_close_delimited: true,
  }

  sent = web.send(@url, request)
  match sent {
    :response(response) => read(response, service)
    :too_large(_, _) | :invalid(_) => :unreadable(sent.describe())
    :not_sent(cause) if cause.is_lasting() or cause is :too_many => :unreadable(sent.describe())
    :not_sent(_) | :truncated(_, _) | :lost(_) | :timed_out | :canceled(_) =>
      :silent(sent.describe())
  }
}

fn read(response: web.Response, service: Service) -> Answer {
  if response.status is 429 | 500..=599 { return :silent("HTTP status {response.status}") }
  if response.status != 200 { return :unreadable("HTTP status {response.status}") }

  page = response.body.utf8_lossy()
  series = histogram.read(page, service.metric, service.slow_seconds) catch e {
    return :unreadable(e.message)
  }

  if series is some(found) { :counted(found) } else { :absent(service.absence()) }
}
