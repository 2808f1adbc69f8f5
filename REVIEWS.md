# Reviews

## 2027-01-07, at b9c9b5e
I read the code, and ran the built program against pretend services. Unless a case says otherwise,
it had a poll of 0.25 s, a window of 1 s, settling of 0.5 s, a first wait and a trial of 2 s each,
and this table:

    feature,kind,value,needs,load:catalog
    basket,required,,,40
    recs,optional,30,,25
    bundles,optional,10,recs,10
    reviews,optional,5,,25

These gave the right answers:
- 25 pin lengths, at the limits, malformed or huge. Timed pins that are renewed, made 20 at once,
  need each other, hold up an edit, or outlast a kill or the loss of state/.
- Tables with a byte-order mark, repeated columns, short rows or odd names. A link in place of
  features.csv or state/, a folder in place of the journal, and a second dimmer.
- A chain of 5,000 needs (0.2 s of CPU to the first dimming), and 100 replicas with 2 MB pages.
- 16 drawn tables of 25 to 80 features with no needs. Each choice was as cheap as an exact solver's.

### Bugs
**1. If the journal is a link out of state/, no switch moves at all.**
- *Input:* with the dimmer running, `pin bundles off --for 3s`. Then
  `mkdir logs; mv state/journal.log logs/j.log; ln -s ../logs/j.log state/journal.log`, and make the
  catalog 40% slow.
- *Right answer:* reviews and then recs go off, and the pin is lifted. Even if the link mayn't be
  followed, NOTES.md says "If only the journal can't be written, the switch is made, and its line
  waits in switches.json." That's what happens with a folder in the journal's place.
- *What it did:* after 10 s nothing was dimmed, and bundles was `pinned, 0m left`. A restart didn't
  help. `pin reviews off` exited with 1 and changed nothing. `run` logged "access is denied" once
  and kept running, and `check` exited with 0. With the link there from the first start,
  switches.json was never written.

**2. A trial that knocks over a replica passes, if the replica's first bad answer can't be read.**
- *Input:* the example's timings (poll 0.5 s, window 2 s, settling 1 s, wait 5 s, trial 4 s) and two
  replicas, both 1% slow. 2.75 s into the trial of reviews, one gives a single page that's cut off in
  mid-line, and then answers 503 for good. One 404 in place of that page, with three replicas, does
  the same.
- *Right answer:* the trial fails, and the wait doubles. README.md says that a trial fails if a
  replica "falls silent after being measured during that trial", and doesn't pass while it's
  pending, as it is "just after a missed poll". With 503 for the first bad answer too, it does fail.
- *What it did:* it held the trial a second past its end, and then, on the replica's fourth 503 in a
  row, wrote `reviews kept: it passed its trial; … with 1 of 2 replicas measured`. One poll later it
  logged `catalog/r0 has fallen silent`. Reviews stayed on.

### For the owner to decide
Each was seen. They follow the written rules, or no rule covers them, but they could hurt.
1. **Trials begin in mid-rush.** One of two replicas was 40% slow, and missed every twelfth poll. At
   each miss the service was healthy for that poll. Three trials began in 14 s, and each failed at the
   next poll and doubled a wait. Should a trial wait for a pending replica that was last seen slow?
2. **A trial can go on without end.** Two of four replicas each answered only every third poll, at
   different times, so one was always pending and neither silent. A 2 s trial was still going after
   30 s, nothing else was restored, and nothing was logged. Should a trial have a longest time?
3. **A service that's down can cost nothing.** It answered 503, but for a page with no histogram at
   every fourth poll, as in a crash loop. It "can't be measured", and every feature stayed on. When
   one of two replicas went into such a loop as a trial began, the trial passed.
4. **A damaged switches.json stops a running dimmer's work,** though a deleted one is written again.
   With the file emptied, nothing was dimmed in a rush and checkout had no switches to read. It's
   logged, but `check` exits with 0.
5. **An older switches.json is believed.** Put back under a running dimmer, it turned on a pinned-off
   feature and a dimmed one, with no line in the journal or the log.
6. **A lost pin brings back the one that it replaced.** `pin bundles off` replaced a timed pin, and
   switches.json was deleted within that poll. The old pin ran out and bundles came on, though the
   journal's latest pin has no time.
7. **An edit that names a new service protects nothing until a restart.** I added a service to
   dimmer.json, and in one edit gave it a column and made reviews required. Reviews was then dimmed.
   `check` exited with 0 and `status` showed no waiting edit. Only the log told of it, saying that the
   service "isn't in dimmer.json".
8. **A table that's cut down to its header is taken up.** Every switch was removed, even basket's,
   and `check` exited with 0. The log did ask whether the file was truncated.
9. **A switch that's moved and moved back within a poll isn't timed.** After a pin on, a pin off and
   an unpin, a trial began 0.3 s later, "after a wait of 4s".

The two open questions in NOTES.md, and the four settled limits in README.md, behave as written. For
the replica at 8% slow to cost a feature, its sound partner need only miss one poll.
