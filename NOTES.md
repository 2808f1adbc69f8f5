# Notes

## Open questions about the spec
There are none.

## Rules that must always hold
1. The dimmer never switches a required feature, or one that I pinned. Nor does it switch off one
   that my latest valid table requires, even while that table waits for a pin.
2. A feature is never on while one that it needs is off.
3. Only one restoration is on trial at a time, and the dimmer restores nothing without a trial. A
   trial passes only after its whole length, on healthy readings from after its switch had settled,
   and never while a listed replica that this run measured during it has stopped giving counts.
4. A failed trial lengthens that feature's wait until it passes one, and no trial begins before the
   wait is over. Taking its row out and putting it back spares it neither the wait nor the trial.
5. I lose only the cheapest features that would relieve a struggling service, and no more until the
   effect has been measured.
6. The journal explains every switch, even if the dimmer is killed or the power fails. But trouble
   with the journal alone never stops a switch.
7. A pin turns on only the feature that I name, and an edit leaves a dimmed feature off unless
   something required needs it. Neither otherwise leaves a feature on with its trial unfinished.
8. The dimmer never lifts a pin before its time is up, or one that has no time. Restarting it
   neither lengthens nor shortens a pin.
9. Losing the switches file under a running dimmer undoes no pin that it had seen. If the lock files
   go too, those pins are back within two polls. A pin made meanwhile is then logged as lost, which
   is an exception to rule 1.
10. A service is never called healthy unless at least half of its replicas are measured.
11. Losing up to half of a service's replicas never by itself costs a feature, except the one on
    trial. Known responses that are over the limit are a struggle, whatever replicas were lost.
12. A response counts only once, and only between two polls of its own replica. A series' restart
    never changes what another series adds.

## Other rules
### Measuring
- A service's verdict is the first that applies: struggling by its responses; struggling by silence;
  healthy; none yet, if the pending replicas would make up the measured half; lacking its histogram,
  if those that lack it would; and otherwise, that it can't be measured.
- A window with no counts is timed from the first poll that got none. Its polls are those that ended
  less than `window_seconds` ago, so a window of 1 s has four polls of 0.25 s.
- A replica whose page can't be understood, or is over 16 MiB, is neither measured nor silent. One
  that lacks its histogram for less than a whole window has only missed those polls.
- A series or a histogram that appears on a page, or comes back to it, is counted from that poll on.
- When a series' count of fast or of slow responses goes down, as at its restart, its responses
  since its last counts are left out. That time is unknown if half or more of the series that
  changed went down. A replica that's unmeasured for that reason still adds what was counted.
- A reading that's slow or healthy rests on the replicas that gave counts, one that's silent on the
  silent ones, and any other on all that aren't pending.
- A pending replica adds no responses to a verdict. Its last responses, which can hold back a trial,
  are those of its latest window with counts since it joined, even if an outage came between.
- A replica is known by its name and address together. An address may be spelled in other ways, as
  with the host's case or a default port, but two names for one host aren't noticed.
- A replica that joins is first asked at its service's next poll. Counts are dated as they arrive.
- A mistake anywhere in dimmer.json is logged, and all the last good lists stay in use. A service
  that's taken out of it keeps its last list until a restart.
- `run` logs when a replica falls silent, and when it's measured again. The journal says how many
  were measured and which were silent, except as a trial begins, when it names no service.

### Dimming and trials
- A feature costs its own value and that of everything on that needs it, since those go with it. Of
  two choices of equal value, the one with fewer features goes.
- Whatever a required or pinned-on feature needs stays on too. If all that may go is less than a
  step's relief, all of it goes.
- Of two ready features of equal value, the first by name is tried first. A struggle in a service
  that a feature doesn't lean on doesn't delay its trial.
- A trial also watches a replica that's measured as it begins. It does so until it ends, even if the
  replica leaves the list and returns.
- A jump in the date doesn't move the end of a wait or a trial.
- A trial fails at its end if one of its services has left dimmer.json. Passing resets the wait.
- Stopping the dimmer leaves the switches as they are. A new run keeps the pins, the trial and the
  lengthened waits, but times each wait and the trial from its own start. So does a dimmer that has
  stood by for another.

### Pins
- Pins go by the table that the dimmer last took up, and work whether or not it's running.
- Pinning a feature off is refused if one that needs it is required or pinned on. Pinning one on is
  refused while a need is off or on trial.
- A new pin replaces the old one, and its time begins as it's saved. The journal gives its length.
- An untried feature stays so through a new timed pin on, but `unpin`, or a pin with no time, accepts
  it as it stands. Its wait is timed from when it goes off.
- The journal says why an untried feature is left on. While only another's pin holds it, `status`
  lists it as optional, and it takes along even a feature that you've just unpinned.
- `status` lists a required feature as required, even if it has a pin with a time.

### Edits to the table
- A feature that's new in the table starts on, unless a need is off. So does one that left while it
  was on, and one that's renamed. One that becomes required comes on with its needs, without a trial.
- A feature that returns off has its wait timed from its return.
- An edit calls off the trial. Its feature goes off, unless something required now needs it, and
  the journal says which.
- A table with a mistake, such as needs in a circle, stops the dimmer from starting. While it runs,
  the mistake is logged and the last good table stays in use.
- A table that waits for a pin is logged, and fails `check`. It calls off the trial only if it
  requires that feature, which then stays on. If it's withdrawn, what it required is left on.
- Once `run` has read a waiting table, a feature that it requires can't be pinned off, though
  `status` still lists it as optional. If it's off and needs one that's pinned off, by either table
  and however indirectly, it waits with the rest.

### Trouble with the files
- If `status` can't read dimmer.json, it takes the table's services on trust.
- If `check` can't read switches.json, it says so, and goes on to the services.
- If the switches can't be saved, or state/run.lock can't be made again, the dimmer logs that, goes
  on, and tries again at each poll.
- If the journal can't be written, is locked or is a link out of state/, its lines wait in
  switches.json. `run` logs that, and `pin` and `unpin` make their change and exit with 1.
- If the dimmer is killed as it writes the journal, and the journal is then moved away, the new one
  repeats those lines.
- The dimmer writes a lost switches.json again as it last knew it, at its next poll or as it stops,
  and logs that. So long as a lock file is left, a pin waits up to 15 seconds for that, and then
  fails. Until then `status` and `unpin` find no switches.
- If the dimmer puts its file back over a new one, the journal tells of each switch and lost pin.
- Only one dimmer works a folder's switches at a time, and one that stands by logs that. A dimmer
  that may only write in state/ does without run.lock.
