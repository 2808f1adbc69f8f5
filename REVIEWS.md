# Reviews

## 2027-01-07, at b9c9b5e
I read the code, and ran the built program against pretend services. Unless a case says otherwise,
it had a poll of 0.25 s, a window of 1 s, settling of 0.5 s, a first wait and a trial of 2 s each,
and this table:

    feature,kind,value,needs,load:catalog
    basket,required,,,40
    recs,optional,30,,25
    bundles,optional,10,recs,10
    reviews,optional,5,,25

These gave the right answers:
- 25 pin lengths, at the limits, malformed or huge. Timed pins that are renewed, made 20 at once,
  need each other, hold up an edit, or outlast a kill or the loss of state/.
- Tables with a byte-order mark, repeated columns, short rows or odd names. A link in place of
  features.csv or state/, a folder in place of the journal, and a second dimmer.
- A chain of 5,000 needs (0.2 s of CPU to the first dimming), and 100 replicas with 2 MB pages.
- 16 drawn tables of 25 to 80 features with no needs. Each choice was as cheap as an exact solver's.

### Bugs
**1. If the journal is a link out of state/, no switch moves at all.**
- *Input:* with the dimmer running, `pin bundles off --for 3s`. Then
  `mkdir logs; mv state/journal.log logs/j.log; ln -s ../logs/j.log state/journal.log`, and make the
  catalog 40% slow.
- *Right answer:* reviews and then recs go off, and the pin is lifted. Even if the link mayn't be
  followed, NOTES.md says "If only the journal can't be written, the switch is made, and its line
  waits in switches.json." That's what happens with a folder in the journal's place.
- *What it did:* after 10 s nothing was dimmed, and bundles was `pinned, 0m left`. A restart didn't
  help. `pin reviews off` exited with 1 and changed nothing. `run` logged "access is denied" once
  and kept running, and `check` exited with 0. With the link there from the first start,
  switches.json was never written.

**2. A trial that knocks over a replica passes, if the replica's first bad answer can't be read.**
- *Input:* the example's timings (poll 0.5 s, window 2 s, settling 1 s, wait 5 s, trial 4 s) and two
  replicas, both 1% slow. 2.75 s into the trial of reviews, one gives a single page that's cut off in
  mid-line, and then answers 503 for good. One 404 in place of that page, with three replicas, does
  the same.
- *Right answer:* the trial fails, and the wait doubles. README.md says that a trial fails if a
  replica "falls silent after being measured during that trial", and doesn't pass while it's
  pending, as it is "just after a missed poll". With 503 for the first bad answer too, it does fail.
- *What it did:* it held the trial a second past its end, and then, on the replica's fourth 503 in a
  row, wrote `reviews kept: it passed its trial; … with 1 of 2 replicas measured`. One poll later it
  logged `catalog/r0 has fallen silent`. Reviews stayed on.

### For the owner to decide
Each was seen. They follow the written rules, or no rule covers them, but they could hurt.
1. **Trials begin in mid-rush.** One of two replicas was 40% slow, and missed every twelfth poll. At
   each miss the service was healthy for that poll. Three trials began in 14 s, and each failed at the
   next poll and doubled a wait. Should a trial wait for a pending replica that was last seen slow?
2. **A trial can go on without end.** Two of four replicas each answered only every third poll, at
   different times, so one was always pending and neither silent. A 2 s trial was still going after
   30 s, nothing else was restored, and nothing was logged. Should a trial have a longest time?
3. **A service that's down can cost nothing.** It answered 503, but for a page with no histogram at
   every fourth poll, as in a crash loop. It "can't be measured", and every feature stayed on. When
   one of two replicas went into such a loop as a trial began, the trial passed.
4. **A damaged switches.json stops a running dimmer's work,** though a deleted one is written again.
   With the file emptied, nothing was dimmed in a rush and checkout had no switches to read. It's
   logged, but `check` exits with 0.
5. **An older switches.json is believed.** Put back under a running dimmer, it turned on a pinned-off
   feature and a dimmed one, with no line in the journal or the log.
6. **A lost pin brings back the one that it replaced.** `pin bundles off` replaced a timed pin, and
   switches.json was deleted within that poll. The old pin ran out and bundles came on, though the
   journal's latest pin has no time.
7. **An edit that names a new service protects nothing until a restart.** I added a service to
   dimmer.json, and in one edit gave it a column and made reviews required. Reviews was then dimmed.
   `check` exited with 0 and `status` showed no waiting edit. Only the log told of it, saying that the
   service "isn't in dimmer.json".
8. **A table that's cut down to its header is taken up.** Every switch was removed, even basket's,
   and `check` exited with 0. The log did ask whether the file was truncated.
9. **A switch that's moved and moved back within a poll isn't timed.** After a pin on, a pin off and
   an unpin, a trial began 0.3 s later, "after a wait of 4s".

The two open questions in NOTES.md, and the four settled limits in README.md, behave as written. For
the replica at 8% slow to cost a feature, its sound partner need only miss one poll.

## 2027-01-07, at 456df34
A second review, of what the first didn't try. It has the same timings and table, unless a case says
otherwise. The code hasn't changed, so the two bugs above are still open.

These gave the right answers:
- Tables swapped by a link, as a Kubernetes ConfigMap or a `current` release folder does it.
- 300 kills of `run` and of a pin or unpin, at drawn moments. The journal matched the switches.
- 80 drawn tables of 20 to 90 features with needs. Each choice was as cheap as an exact solver's.
- 500 replicas with 0.9 MB pages, and pins on 5,000 features while 500 replicas answered unevenly.
- SIGHUP, a pause of four windows, a page that drips in, misspelled or huge settings, and odd feature
  names and reasons.

### Bugs
**1. If one series on a page restarts, its drop is taken off the others. A slow service can pass a
trial, and a sound one can lose a feature.**
- *Input A:* one page with four series, `worker="0"` to `"3"`. Each adds 100 responses a poll, 40 of
  them slow. From the tenth poll on, one worker in turn restarts from 0 at each poll.
- *Input B:* two series. One adds 1,000 responses a poll, 45 of them slow, and the other adds 50 fast
  ones. At the twentieth poll the second restarts, and so goes from 950 to 50.
- *Right answer:* A is never healthy, and no trial begins. B is never over 4.5% slow, and nothing
  goes. NOTES.md says that when counts go down, "the responses since its last counts aren't counted".
  Counting just the other series would give these answers too.
- *What it did:* for A, `reviews kept: it passed its trial; catalog is healthy (0 of 0 responses …)`,
  and every feature stayed on at 40% slow. For B, `reviews off: catalog is struggling (180 of 3250
  responses …)`, where there were 4,200. Sixteen workers at 2% slow, each restarting after about
  1,000 responses, also cost a feature within 30 s, on "32 of 553".

**2. If run.lock has been deleted, losing state/ can undo every pin, with no warning.**
- *Input:* a poll of 2 s and a window of 4 s. With the dimmer running, `pin bundles off`, and wait
  two polls. Then `rm -r state run.lock`, and at once `pin reviews on`. It's the same if run.lock
  went five polls earlier.
- *Right answer:* bundles is still pinned off, by rule 10. README.md says "A pin made after the loss
  waits for the file", and excepts only a dimmer that may not write run.lock. If run.lock is left
  alone, that's what happens.
- *What it did:* the pin exited with 0, and bundles was `on  optional`. The log said nothing, and
  the new journal's only line was `reviews pinned`.
- *Also:* once both lock files are deleted, or the folder is swapped for a copy of itself, a second
  `run` starts beside the first. NOTES.md says "Only one dimmer runs in a folder."

**3. The dimmer gets slower with every replica address that it has ever listed.**
- *Input:* the release build, with a poll of 1 s. Catalog lists 500 replicas that refuse connections,
  and stock is one sound url. Give the 500 new addresses 79 times, as deploys would. Then stop
  editing, and `pin bundles on --for 2s`.
- *Right answer:* as in a new run with such a list, which used 2% of a core, asked stock 30 times in
  30 s, and lifted the pin 0.1 s late. README.md gives two polls for that.
- *What it did:* it used a whole core, asked stock 3 times in 30 s, and lifted the pin 8 s late, with
  nothing in the log about it. With the default timings, the 100th such edit took 12 s to take up, and
  the 20th 0.6 s. Polls of replicas that kept their connections open stayed cheap, so this shows
  most when a service is down.

**4. A service that's exactly at a limit with a fraction can count as over it.**
- *Input:* `"max_slow_percent": 2.3`, a window of 0.6 s, and 23 slow responses of 1,000 at each poll.
- *Right answer:* healthy. README.md says that it struggles "if more of its responses are slow".
- *What it did:* it dimmed every optional feature, for `69 of 3000 responses took over 0.25s, and the
  limit is 2.3%`. It called 92 of 4,000 healthy.

### For the owner to decide
Each was seen. They follow the written rules, or no rule covers them, but they could hurt.
1. **One service's relief can hold up another's for minutes.** Twelve features had a load of 10 on
   catalog and 1 on stock, and badges (value 1) had 200 of stock's 252. Catalog was down, and stock
   40% slow. Each step for catalog made stock settle again, so with the default timings badges went
   5.5 minutes after stock was logged as struggling, and last of all. Should services take turns?
2. **A deploy or a restart can cost a feature, though no replica missed a poll.** Three replicas were
   8%, 1% and 1% slow, which is healthy, and the first answered 20 ms before the others. When all three
   were replaced by others like them, its first window was judged alone, and reviews went off. That
   was with the default timings. Restarting the dimmer in a trial failed it the same way, and doubled
   the wait. Should a verdict wait for the rest of its poll?
3. **Renaming a service while an edit waits stops all dimming for it.** I renamed catalog in both
   files, took out a pinned row in the same edit, and restarted. The service was logged as
   struggling, and nothing went off. `status` said only that the table was waiting.
4. **With more replicas than it may open files, a service that hangs costs nothing.** With a hard
   limit of 64 and 100 replicas, it "can't be measured", and state/ often couldn't be opened. That's
   logged. A low soft limit did no harm.
5. **Anything that holds a lock on state/ stops all dimming,** even a shared lock. It's logged after
   10 s. So does a link out of state/ in place of switches.json, as with the journal above.
6. **A page whose buckets aren't read at one instant is often unmeasured.** With no slow responses,
   and `+Inf` ahead by 0 to 2, the service kept changing to "its counts began again, as at a restart".
7. **A withdrawn edit can refuse a pin.** An edit that required reviews was waiting. I stopped the
   dimmer and withdrew it. `pin reviews off` said that it's "required or pinned", while `status` and
   features.csv had it as optional.
8. **A page that stalls part-way is journaled with the wrong time,** as "the call's timeout (10 s by
   default) ran out", when the dimmer gave it one poll.
