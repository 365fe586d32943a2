# Reviews

The three bugs below have since been fixed. So have two of the gaps: a timely washing that was
ordered late, and the lot that another tank left unpulped. The question of correcting a lot that has
shared a tank is settled in NOTES.md.

## 2027-01-07, after "Correct a lot's variety"

One bug was found. It isn't in the correcting of varieties.

### Bug: a worker whose folder is renamed saves over the day that takes its place
Days overlap, since one day's batches are washed while the next day's cherry comes in, and the README
runs a day in `tmp/today`. Make a.json and b.json from examples/day.json, with `opens` and each
`picked` set to now, and with Ridge renamed Upper in b.json. Then:

1. Start `tmp/main run a.json today`, and leave it running.
2. `mv today yesterday`
3. In a second terminal, start `tmp/main run b.json today`, and type `variety Gate, Bourbon`. It
   answers `Gate is Bourbon (was Caturra).`
4. In the first, type `pulped 1`. It answers `Batch 1 was pulped`, and issues batch 2.
5. Kill both, as a power cut would.

**The right answer:** each day carries on with all that it acknowledged, or else the first worker
stops at step 4 and leaves the other's folder alone. The ticket and rule 6 of NOTES.md say that no
acknowledged correction or confirmation is forgotten, and the second worker was holding that folder.

**What it did:** neither worker gave a warning. `record today` shows a.json's day, and b.json's day is
gone, with its issued pulping and its correction. `run b.json today` exits with 2: `that folder was
started with a different day file`. `run a.json yesterday` has forgotten step 4, and repeats the order
to pulp batch 1.

A correction is lost in the same way, with no kill, if a running worker's folder is replaced by a copy
and a second worker is run on that. If nothing takes the folder's place, the worker stops with an
error at its next save, which is fine.

### For the owner to decide
These follow README.md or NOTES.md, but could hurt a user. The lines are rehearsed on
examples/day.json.

- **A refused correction leaves the order to mix standing.** After `at 14:40` and `pulped 1`, the crew
  is told to pulp Ridge and Gate into T2. If they now find Bourbon in Gate's sacks, with nothing yet
  poured, `variety Gate, Bourbon`, `withdraw Gate` and `weigh Gate 1` are all refused. Nothing more is
  pulped until they type `pulped 2`, so they have to mix the varieties or confirm what they didn't do.
- **The wrong label can then spread.** At that same point, type `weigh Ridge 700`, and
  `variety Ridge, Typica`, which is refused. After `lot Fence, Caturra, 20, 14:00`, `at 15:16` and
  `pulped 2`, Ridge's last 37.5 kg is sent to a new tank with Fence. The record has no trace of the
  refused correction. Both cases belong with the open question in NOTES.md.
- **A slip in a confirmation is final.** `pulped 1`, typed by mistake as it's issued, moves the washing
  40 minutes earlier and starts the next pulping. It can't be given another time.
- **A mistyped year can't be seen.** `lot Typo, Caturra, 10, 2028-01-06 13:00` is answered `picked
  Jan 06 13:00. Its pulping turn: Jan 06 13:00.` That's a year off, so the cherry is never pulped and
  never reported as held. It has to be withdrawn and added under another name.
- **Overlapping days don't know of each other.** NOTES.md has the farmer leave out yesterday's full
  tanks, but each worker also counts on the whole reservoir and the washer.
- **A reading before a confirmation counts the task's water twice.** `at 14:40`, `water 1100` and
  `pulped 1` leave 700 L.
- **A quick pulping can make its batch overlong,** if it ends early by more than `spare` and its
  washing waits for the spring. With no `spare`, one that ended 30 minutes early was 7 minutes over.
- **A clock that's two hours behind the saved day** has a confirmation recorded two hours ahead. The
  only warning is at the start.
- **Rehearsing a very large day is slow.** With 40 tanks, 1,000 lots and no confirmations, 23 hours
  took 65 s. With 20 tanks and 300 lots they took 1.3 s.

### Also tried, with nothing found
- The 14 given cases, and 57,000 generated days through the built program, against a separate model
  of the tanks, the reservoir and the record. The crews were punctual, early or late, and some
  corrected, added, weighed, withdrew and restored lots, or changed the water. There was no panic,
  mixed tank, early washing, lost gram or hidden overlong batch. A punctual crew with a steady spring
  always had its water, and had no overlong batch.
- Corrections with accents, odd spaces, commas, control characters, invalid UTF-8 and CRLF, given
  twice, and of shared and partly pulped lots.
- 100 kills amid corrections, and 2,150 lines sent in pieces across a change of minute. Nothing
  acknowledged was lost.
- Folders saved by two older builds, reached through links, oddly named, or holding the day file. A
  saved day that was cut short or edited to break a rule, a day file that was cut short or doubled, a
  full output, and a rehearsal piped into another.

## 2027-01-07, a second look

This one asked whether the worker keeps to the turns that it announces, and tried gaps that the first
left out. Two bugs were found, and both come when the spring runs low. No code has changed since the
first review, so its bug is still open. Lines are typed into `tmp/main rehearse examples/day.json`,
one at a time, and are parted here by semicolons.

### Bug 1: a batch loses its timely washing turn, and the crew isn't told

    withdraw Gate; withdraw Hollow; weigh Ridge 400; at 14:40; pulped 1; at 14:59; pulped 2
    at 22:00; lot Late, Caturra, 400, 22:00; at 22:40; pulped 3
    at 06:00; water 300; spring 80
    at 07:13; washed 2; at 17:16; washed 1; at 03:16; washed 3

After `spring 80`, the crew is told that batch 3's turn is Jan 07 16:46, which is in time, and that
batch 1's is Jan 08 02:46. From then on they're punctual, and there's no more news of the water.

**The right answer:** batch 3 is washed at 16:46, or else a `Revised washing turn` line says, when
it's decided, that it will be overlong. Revising turns in a shortage is the job that SPEC.md gives the
worker, and it announces far smaller changes. Warned in the morning, the crew could fetch water.

**What it did:** it swapped the two turns, and printed no revision. `plan` shows the swap by 07:13, to
anyone who happens to ask. At 16:46 the order is to wash batch 1, and the first warning about batch 3
is `OVERLONG`, at 18:41. It's washed at 02:46, and is overlong by 8h36m. A batch turned overlong
unannounced like this in 52 of 9,000 generated days that had a shortage and a punctual crew.

### Bug 2: a low reading during a washing gives turns that are 13 hours out

    at 14:40; pulped 1; at 15:16; pulped 2; at 15:35; pulped 3
    at 06:50; water 0; spring 60; at 07:10; washed 1; at 18:55

The reservoir runs dry while batch 1 is being washed, and the crew says so at once.

**The right answer:** batch 2 needs 705 L, which an empty reservoir has after 11h45m at 60 L an hour.
So its turn is that evening, Jan 07 18:55. If the worker says otherwise at first, it should put that
right when it knows better, since the crew goes by these times in deciding when to be at the mill.

**What it did:** it gave batch 2 `Jan 08 07:55, overlong by 21h06m`, and batch 3 `Jan 08 13:56`. After
the punctual `washed 1`, `plan` has both 13 hours sooner, but no revision is printed. The order to
wash batch 2 comes at 18:55, to a crew that was told there'd be none until morning.

### For the owner to decide
These follow README.md or NOTES.md, but could hurt a user.

- **A washing that wasn't ordered can't be recorded.** If the computer is off at a batch's turn and
  the crew washes it on time anyway, the restart orders it again. `washed 1`, with the true time, gets
  `that's before the task was issued`, and the final record calls a sound batch overlong. Washing with
  carried water, when there's `no water in sight`, is refused too.
- **A batch that could be saved is given up for one that's already overlong,** if that makes fewer
  minutes in all. In bug 1, two batches are overlong, and not one, to save 84 minutes. Should the
  number of spoiled batches count first?
- **Listing another tank can lose a whole lot.** With only Ridge, 300 L of water and a spring of 80,
  all of Ridge is planned. Add an 800 kg tank, and none of it is ever pulped, for `not enough water`.
- **A time after midnight is taken as the morning before.** With `opens` at 14:00, `"open_until":
  "02:00"` is accepted and does nothing, so a day with no lots ends at once. With `opens` at 01:00,
  cherry `picked` at `21:00` waits for the next evening, and is never reported as held.
- **A slip in a weighing can cost a begun lot its beds.** After `withdraw Gate; weigh Ridge 6625;
  at 14:40; pulped 1; at 14:59; pulped 2; weigh Ridge 662.5`, Hollow has the space, and Ridge's last
  262.5 kg is held for want of it.
- **Forgetting to change `opens` uses up the folder.** Yesterday's date is saved as a finished day,
  with exit code 0, and the mended file is then refused there.
- **The record doesn't mark a late pulping.** `at 23:00; pulped 1` is four hours past Ridge's limit,
  and only the two times show it.
- **A variety's case in the day file matters, with no warning.** With Gate as `caturra`, it can't
  share Ridge's tank, and is held for want of one.

### Also tried, with nothing found
- 60,000 generated days, minute by minute, many with reused tanks or little water. With a steady
  spring and a punctual crew, every washing came at its announced turn, and no lot was left half
  pulped. In seven, a planned lot was later held and left; in the four that were read, a lot picked
  earlier had come back into the plan.
- 15,000 days with sizes, speeds and limits at their extremes, and lines with odd spaces, digits and
  dates. None panicked. Fifteen took over 15 s; the three that were read had batches of a few grams.
- Workers paused across a change of minute, with whole and half lines waiting on a pipe or a terminal.
  Four workers started at once on one folder, 100 times. One day's folder inside another's, and a save
  that failed for its size. Nothing acknowledged was lost.

A computer's clock that jumps ahead wasn't tried.
