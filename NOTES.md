# Notes

## Open questions about the spec
- A second `run` can still start just after both lock files are deleted. The first dimmer then stands
  by, so that checkout is still watched if the second is stopped. Should the first exit instead?

## Rules that must always hold
1. The dimmer never switches a required feature, or one that I pinned.
2. A feature is never on while one that it needs is off.
3. Only one restoration is on trial at a time, and the dimmer restores nothing without a trial. A
   trial passes only after its whole length, on healthy readings from after its switch had settled.
4. A failed trial lengthens that feature's wait until it passes one, and no trial begins before the
   wait is over.
5. I lose only the cheapest features that would relieve a struggling service, and no more until the
   effect has been measured.
6. The journal explains every switch, even if the dimmer is killed or the power fails.
7. A pin turns on only the feature that I name, and an edit leaves a dimmed feature off unless
   something required needs it. Neither otherwise leaves a feature on with its trial unfinished.
8. The dimmer never switches off a feature that my latest valid table requires, even while that
   table waits for a pin.
9. Taking a row out and putting it back never spares a feature its trial, or shortens its wait.
10. Losing the switches file under a running dimmer undoes no pin that it had seen. If the lock files
    go too, those pins are back within two polls. A pin made meanwhile is then logged as lost, which
    is an exception to rule 1.
11. A service is never called healthy unless at least half of its replicas are measured.
12. Losing up to half of a service's replicas never by itself costs a feature, except the one on
    trial. Known responses that are over the limit are a struggle, whatever replicas were lost.
13. A response counts only once, and only between two polls of its own replica.
14. The dimmer never lifts a pin before its time is up, or one that has no time.
15. Restarting the dimmer neither lengthens nor shortens a pin.
16. A series' restart never changes what another series adds.
17. No trial passes while a listed replica that was measured during it has stopped giving counts.
    A new run only knows of those that it has measured itself.
18. Trouble with the journal alone never stops a switch.

## Other rules
- A feature costs its own value and that of everything on that needs it, since those go with it. Of
  two choices of equal value, the one with fewer features goes.
- Whatever a required or pinned-on feature needs stays on too.
- Each step takes a set share of the load off a service, and another follows if that wasn't enough.
- If all that may go is less than a step's relief, all of it goes.
- A service with a `url` is one replica, in a trial too. It's struggling if that's silent, so a
  fault between the dimmer and a sound service costs features too.
- A window with no counts is timed from the first poll that got none. Its polls are those that ended
  less than `window_seconds` ago, so a window of 1 s has four polls of 0.25 s.
- A replica whose page can't be understood, or is over 16 MiB, is neither measured nor silent, so
  a service with only such pages costs no features and allows no trial.
- A service that has lacked its histogram for a whole window may only be unused, so a trial may
  begin. Its measuring starts when the histogram appears. A shorter lack counts as missed polls.
- A trial that can't be measured at its end fails, as does one whose service has left dimmer.json.
- Any switch makes a feature's services wait to be measured, from when it's saved. That includes a
  pin, and a feature's joining or leaving the table.
- When a series' count of fast or of slow responses goes down, as at its restart, only its own
  responses since its last counts are left out. That time is unknown if half or more of the series
  that changed went down. If over half of a replica's window is unknown it isn't measured, but the
  responses that were counted still add to the sum.
- A reading that's slow or healthy rests on the replicas that gave counts, one that's silent on the
  silent ones, and any other on all that aren't pending.
- Two addresses are the same if they differ only in spelling, such as the host's case or a default
  port. Two names for one host aren't noticed.
- A replica that's measured as a trial begins has been measured during it. That's remembered until
  the trial ends, even if the replica leaves the list and returns, though its counts start afresh.
- The responses that a pending replica last added are those of its latest window with counts, even
  if an outage came between. One that has just joined or returned to the list has added none.
- A replica that joins is first asked at its service's next poll.
- A mistake anywhere in dimmer.json holds up all of its lists. A service that's taken out of it keeps
  its last list until a restart.
- The reason for beginning a trial names no service, so it gives no counts or replicas.
- A series that appears on a page, or comes back to it, is counted from that poll on.
- The most valuable feature that's ready is tried first, and a tie goes by name. A struggle in a
  service that it doesn't lean on doesn't delay it.
- Passing a trial resets a feature's wait. A trial that's cut short by a pin, an edit to the table
  or the loss of a need leaves the wait as it was.
- Stopping the dimmer leaves the switches as they are. A new run keeps the pins, the trial and the
  lengthened waits, but times each wait and the trial from its own start.
- Pinning a feature off takes off what needs it, and is refused if that's required or pinned on.
  Pinning one on is refused while a need is off or on trial. Unpinning doesn't move the switch.
- A pin's time begins as it's saved. A jump in the date moves its end nearer or further, unlike a
  wait's or a trial's. Only `run` lifts a pin, so one at `0m` can still be renewed or unpinned.
- A feature that goes off as its pin runs out takes along what needs it, and its wait is timed from
  then. If it's required by then, or something required needs it, it's left on as by `unpin`. That
  goes for a waiting table too, by rule 8.
- While only another's pin holds such a feature on, `status` lists it as optional. It still goes off
  after a new timed pin on, and counts as off if it leaves the table, by rule 9. When it goes off, it
  takes along what needs it, even one that you've just unpinned.
- A feature that's pinned on with no time, and then again with one, is left on when that runs out,
  even if it was dimmed before the first pin.
- `status` lists a required feature as required, even if it has a pin with a time.
- Pins go by the table that the dimmer last took up, and work whether or not it's running.
- A feature that's new in the table starts on, unless a need is off. One that becomes required is
  switched on with its needs, without a trial. One that leaves the table loses its switch.
- A feature that left the table while it was on returns as a new one does, but keeps a lengthened
  wait, by rule 9. A feature is known by its name, so one that's renamed is new.
- An edit to the table calls off the trial. Its feature goes off, unless something required now
  needs it, and the journal says which.
- A table with a mistake, such as needs in a circle, stops the dimmer from starting. While it runs,
  the mistake is logged and the last good table stays in use.
- A table that would move or remove a pinned switch is logged, and waits until that pin is gone.
- A feature that a waiting table requires brings on the needs that it has in the table in use. Once
  `run` has read that table, the feature can't be pinned off. If it's off and needs one that's
  pinned off, by either table and however indirectly, it waits with the rest and isn't tried.
- A waiting table calls off the trial only if it requires that feature, which then stays on.
- The rows of `status` go by the table in use, so a feature that only a waiting table requires is
  still listed as optional. If `status` can't read dimmer.json, it takes the table's services on trust.
- If `check` can't read switches.json, it says so, and goes on to the services.
- If the switches can't be saved, the dimmer logs it and tries again at each poll.
- If the dimmer is killed as it writes the journal, and the journal is then moved away, the new one
  repeats those lines.
- Only one dimmer works a folder's switches at a time.
- If state/run.lock can't be made again, the dimmer logs that and goes on.
