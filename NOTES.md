# Notes

## Open questions about the spec
- **How does checkout learn of a switch?** The spec doesn't say. The dimmer keeps one JSON file,
  replaced whole at each change, and checkout reads it.
- **What form do the response time counts take?** A Prometheus histogram, read over HTTP.
- **How much would relieve a service?** The counts don't tell. Each step takes a set share of the
  table's load off the service, and another step follows if that wasn't enough.
- **Is a service that doesn't answer struggling?** Taken as yes, since the retailer would sooner
  lose features than orders. So a fault between the dimmer and a sound service costs features too.

## Rules that must always hold
1. The dimmer never switches a required feature, or one that I pinned.
2. A feature is never on while one that it needs is off.
3. Only one restoration is on trial at a time, and the dimmer restores nothing without a trial.
4. A failed trial lengthens that feature's wait, and no trial begins before the wait is over.
5. I lose only the cheapest features that would relieve a struggling service, and no more until the
   effect has been measured.
6. The journal explains every switch, even if the dimmer is killed or the power fails.
