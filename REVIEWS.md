# Reviews

## 2027-01-07, after "Correct a lot's variety"

One bug was found. It isn't in the correcting of varieties.

### Bug: a worker whose folder is renamed saves over the day that takes its place
Days overlap, since one day's batches are washed while the next day's cherry comes in, and the README
runs a day in `tmp/today`. Make a.json and b.json from examples/day.json, with `opens` and each
`picked` set to now, and with Ridge renamed Upper in b.json. Then:

1. Start `tmp/main run a.json today`, and leave it running.
2. `mv today yesterday`
3. In a second terminal, start `tmp/main run b.json today`, and type `variety Gate, Bourbon`. It
   answers `Gate is Bourbon (was Caturra).`
4. In the first, type `pulped 1`. It answers `Batch 1 was pulped`, and issues batch 2.
5. Kill both, as a power cut would.

**The right answer:** each day carries on with all that it acknowledged, or else the first worker
stops at step 4 and leaves the other's folder alone. The ticket and rule 6 of NOTES.md say that no
acknowledged correction or confirmation is forgotten, and the second worker was holding that folder.

**What it did:** neither worker gave a warning. `record today` shows a.json's day, and b.json's day is
gone, with its issued pulping and its correction. `run b.json today` exits with 2: `that folder was
started with a different day file`. `run a.json yesterday` has forgotten step 4, and repeats the order
to pulp batch 1.

A correction is lost in the same way, with no kill, if a running worker's folder is replaced by a copy
and a second worker is run on that. If nothing takes the folder's place, the worker stops with an
error at its next save, which is fine.

### For the owner to decide
These follow README.md or NOTES.md, but could hurt a user. The lines are rehearsed on
examples/day.json.

- **A refused correction leaves the order to mix standing.** After `at 14:40` and `pulped 1`, the crew
  is told to pulp Ridge and Gate into T2. If they now find Bourbon in Gate's sacks, with nothing yet
  poured, `variety Gate, Bourbon`, `withdraw Gate` and `weigh Gate 1` are all refused. Nothing more is
  pulped until they type `pulped 2`, so they have to mix the varieties or confirm what they didn't do.
- **The wrong label can then spread.** At that same point, type `weigh Ridge 700`, and
  `variety Ridge, Typica`, which is refused. After `lot Fence, Caturra, 20, 14:00`, `at 15:16` and
  `pulped 2`, Ridge's last 37.5 kg is sent to a new tank with Fence. The record has no trace of the
  refused correction. Both cases belong with the open question in NOTES.md.
- **A slip in a confirmation is final.** `pulped 1`, typed by mistake as it's issued, moves the washing
  40 minutes earlier and starts the next pulping. It can't be given another time.
- **A mistyped year can't be seen.** `lot Typo, Caturra, 10, 2028-01-06 13:00` is answered `picked
  Jan 06 13:00. Its pulping turn: Jan 06 13:00.` That's a year off, so the cherry is never pulped and
  never reported as held. It has to be withdrawn and added under another name.
- **Overlapping days don't know of each other.** NOTES.md has the farmer leave out yesterday's full
  tanks, but each worker also counts on the whole reservoir and the washer.
- **A reading before a confirmation counts the task's water twice.** `at 14:40`, `water 1100` and
  `pulped 1` leave 700 L.
- **A quick pulping can make its batch overlong,** if it ends early by more than `spare` and its
  washing waits for the spring. With no `spare`, one that ended 30 minutes early was 7 minutes over.
- **A clock that's two hours behind the saved day** has a confirmation recorded two hours ahead. The
  only warning is at the start.
- **Rehearsing a very large day is slow.** With 40 tanks, 1,000 lots and no confirmations, 23 hours
  took 65 s. With 20 tanks and 300 lots they took 1.3 s.

### Also tried, with nothing found
- The 14 given cases, and 57,000 generated days through the built program, against a separate model
  of the tanks, the reservoir and the record. The crews were punctual, early or late, and some
  corrected, added, weighed, withdrew and restored lots, or changed the water. There was no panic,
  mixed tank, early washing, lost gram or hidden overlong batch. A punctual crew with a steady spring
  always had its water, and had no overlong batch.
- Corrections with accents, odd spaces, commas, control characters, invalid UTF-8 and CRLF, given
  twice, and of shared and partly pulped lots.
- 100 kills amid corrections, and 2,150 lines sent in pieces across a change of minute. Nothing
  acknowledged was lost.
- Folders saved by two older builds, reached through links, oddly named, or holding the day file. A
  saved day that was cut short or edited to break a rule, a day file that was cut short or doubled, a
  full output, and a rehearsal piped into another.
