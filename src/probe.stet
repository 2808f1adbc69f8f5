// Asks a service for its response time counts.
import settings
import web
import ./config { Service }
import ./histogram { Series }
import ./problem { Problem }

pub data Probe { service: Service, replica: ReplicaId, url: Url }

// A service that gives a `url` has one replica, with no name.
pub data ReplicaId { service: Text, name: Text?, address: Text }

pub type Answer =
  | counted(Series)
  // Many services don't list a histogram until they've had a request.
  | absent
  // The service may be too busy to answer.
  | silent(Text)
  // The fault is in a setting or in the page, and says nothing of the service's load.
  | unreadable(Text)

pub fn Probe.new(service: Service) -> Probe {
  url = settings.parse_url(service.url)
    else fail Problem { message: "the url of {service.name} has to be an http or https address" }
  replica = ReplicaId { service: service.name, name: none, address: copy Str(url) }
  Probe { service, replica, url }
}

pub fn Probe.ask(self, timeout: Duration) -> Answer {
  // Small servers often end a page just by closing the connection, even over TLS.
  request = web.Request {
    headers: [("accept", "text/plain")],
    timeout,
    allow_close_delimited: true,
  }

  sent = web.send(@url, request)
  match sent {
    :response(response) => @read(response)
    :too_large(_, _) | :invalid(_) => :unreadable(sent.describe())
    :not_sent(cause) if cause.is_lasting() or cause is :too_many => :unreadable(sent.describe())
    :not_sent(_) | :truncated(_, _) | :lost(_) | :timed_out | :canceled(_) =>
      :silent(sent.describe())
  }
}

fn Probe.read(self, response: web.Response) -> Answer {
  if response.status is 429 | 500..=599 { return :silent("HTTP status {response.status}") }
  if response.status != 200 { return :unreadable("HTTP status {response.status}") }

  page = response.body.utf8_lossy()
  series = histogram.read(page, @service.metric, @service.slow_seconds) catch e {
    return :unreadable(e.message)
  }

  if series is some(found) { :counted(found) } else { :absent }
}
