import ./helpers { at_second, one_series, service_named }
import ./histogram { Counts }

type Host = a | b | c
type Few = Int where 0 <= it <= 20

// A host can be listed under its own name or another, which makes it another replica.
type Listed = no | yes | renamed

type Happening =
  | poll(Host, seconds: Few, fast: Few, slow: Few)
  | miss(Host, seconds: Few)
  | relist([Listed; 3])

fn probe_of(host: Host, listed: Listed) -> Probe {
  url: Url = "http://shop/{host.name}"
  name = "{host.name}-{listed.name}"
  Probe { replica: ReplicaId { service: "catalog", name, address: host.name }, url }
}

// What a replica served in the time up to one of its polls.
data Served { until: MonotonicTime, counts: Counts }

test "through any edits, each response counts once, between two polls of its own replica" (
  history: List<Happening>,
) {
  service = service_named("catalog")
  var listing: [Listed; 3] = [:yes, :yes, :no], second = 0
  var fleet = Fleet(service, 20s, [probe_of(:a, :yes), probe_of(:b, :yes)])

  // The hosts' counts are far apart, so that one compared with another's would show.
  var totals = Host.all.map(host => Counts { total: F64(1_000_000 * Int(host)), slow: 0.0 })
  var served = List.filled(3, List<Served>())  // Each host's polls since it joined.
  for happening in history {
    match happening {
      :poll(host, seconds, fast, slow) => {
        second += seconds + 1
        counts = Counts { total: F64(Int(fast) + slow), slow: F64(slow) }
        totals[Int(host)].add(counts)
        served[Int(host)].push(Served { until: at_second(second), counts })
        answer = one_series(totals[Int(host)])
        fleet.record(probe_of(host, listing[Int(host)]).replica, answer, at_second(second))
      }
      :miss(host, seconds) => {
        second += seconds + 1
        fleet.record(probe_of(host, listing[Int(host)]).replica, :silent("down"), at_second(second))
      }
      :relist(edited) => {
        hosts = Host.all.filter(host => edited[Int(host)] is not :no)
        if hosts.is_empty() { continue }  // That's a mistake, which isn't taken up.

        before = fleet.replicas()
        fleet.relist(hosts.map(host => probe_of(host, edited[Int(host)])))
        for replica in fleet.replicas() {
          expect replica.finding == before.first_where(was => was.id == replica.id)?.finding
        }

        for at in 0..3 {
          if edited[at] != listing[at] { served[at].clear() }
        }

        listing = edited
      }
    }

    replicas = fleet.replicas()
    expect replicas.size == listing.count(listed => listed is not :no)

    var expected = Counts {}
    for replica in replicas {
      finding = replica.finding else continue
      if finding.condition is not :measured(_) { continue }

      polls = served[Int(Host.from_name(replica.id.address) else panic("it's a host"))]
      expect polls.any(poll => poll.until == finding.since)
      for poll in polls.filter(each_poll => each_poll.until > finding.since) {
        expected.add(poll.counts)
      }
    }

    if health.judge(service, replicas)?.verdict is some(:healthy(told) | :slow(told)) {
      expect told == expected
    }
  }
}
