# wetmill

Moves a day's coffee lots through pulping, fermentation and washing to the drying beds. It admits a
lot only when the plan has water and drying space for all of it, divides large lots among tanks,
gives the crew their tasks, and revises the washing turns when the spring runs low. Lots can be
added, weighed, corrected and withdrawn as the day runs. The record traces each lot, and shows any
overlong fermentation.

## Running it

`stet build` writes tmp/main, and `stet release` writes one to ship.

    tmp/main plan examples/day.json                           # show the plan
    tmp/main rehearse examples/day.json < examples/crew.txt   # try it on a pretend clock
    tmp/main run examples/day.json tmp/today                  # work the day
    tmp/main record tmp/today                                 # show the record, at any time

The rehearsal prints [examples/transcript.txt](examples/transcript.txt). `run` follows the real
clock, so first set `opens` to today. It watches the clock and the keyboard together, while the
pulper, the washer and the beds each have work in hand. It saves the day in the folder before it
says anything, so after Ctrl-C or a power cut, the same command carries on. Leave the day's
file as it was, since the folder keeps the crew's changes to the lots.

A worker stays with its folder if that's renamed or moved, and leaves alone whatever takes the old
name, even a copy. Restart it with the folder's new name. If its folder is removed, it stops with
exit code 1 as soon as it has anything to say, and acknowledges nothing more. Two limits remain:
- A copy has only what was saved before it was made. Moving a folder to another disk is a copy and a
  removal, so stop the worker first.
- The worker goes by the folder, and not by what's in it. A state.json that's put into a running
  worker's folder is saved over.

The computer's clock is trusted. If it jumps ahead, washing is issued early and lots are left for
good. If it's set back, the mill's time stands still until it catches up, with a warning only at a
start, and the record understates the fermentation by that much.

    [Jan 06 14:00] PULP 400 kg of Ridge (Caturra) into T1, using 400 L. Then type: pulped 1

A batch is given its washing turn when its pulping is confirmed. Until its washing is ordered, a
`Revised washing turn` line comes as soon as that turn starts an hour or more from the one last told,
or changes between timely, overlong and without water in sight, whatever the cause. After a restart,
read the turns from the plan that it shows.

| Type | To |
|-|-|
| `pulped 1`, `washed 1`, `spread 1` | confirm a batch's task. Add a time, as in `pulped 1 14:35`, if it was done earlier. Once the task is a day old, a time needs its date: `pulped 1 2027-01-06 14:35`. A washing has to have been ordered, but its time may be before the order, back to the end of the shortest fermentation. Once that end is a day old, such a time needs its date too |
| `water 700` | say how many litres the reservoir has now. Confirm any finished task first, or its water may be subtracted from the reading |
| `spring 60` | say how many litres an hour the spring gives now |
| `lot Top Field, Caturra, 85.5, 11:30` | add a lot, by its name, variety, kilograms and time of picking. A time alone is when the clocks last showed it. With a date, as in `2027-01-06 17:00`, it may be in the future |
| `weigh Ridge 640` | set a lot's whole weight in kilograms, to at most three decimals, including what's already in batches |
| `variety Gate, Bourbon` | correct a whole lot's variety, including what's already in batches. It can't be changed once the lot has been sent to a tank with another, since varieties never share one |
| `withdraw Gate`, `restore Gate` | take the rest of a lot out of the plan, since it was sold or never came, or bring it back |
| `plan` | see the current plan |
| `at 14:40` | move the clock on, in a rehearsal |

Names may have spaces, and can be typed in any case. Lots can be added until the day ends, so set
`open_until` if more are expected.

It exits with 0 when it's done, 1 if the saved day or the output can't be read or written, 2 if it
can't start with what it was given, and 3 if the input ends before the day does.

## The day file

Copy [examples/day.json](examples/day.json). Every weight is in grams of picked cherry.

| Field | What it says |
|-|-|
| `opens` | when pulping may begin. Times are shown with this one's offset from UTC |
| `limits.pulp_within` | how soon after picking a lot has to have been pulped |
| `limits.ferment_at_least`, `ferment_at_most` | the shortest and the longest fermentation |
| `limits.spare` | how long before the longest a new batch's washing is planned to end (optional). It's also the margin for a pulping that ends early |
| `water` | the reservoir's size, what it holds when the worker is first started, and the spring's flow |
| `pulper`, `washer` | each one's speed, and the litres that it takes for a tonne |
| `tanks`, `beds` | their names, and how much cherry's beans each holds |
| `lots` | each one's name, variety and weight, and when it was or will be `picked`: a time of day on the date of `opens`, or a full time like that one |
| `open_until` | a time, written like `picked`, before which the day doesn't end, even with no lots (optional) |

## What's proved, and what isn't

The rules below go by what the day file and the crew say. The proofs don't cover reading those,
finding the lot that the crew named, or the wording of what's printed. Those are only tested.

Proved:
- No planned load mixes two varieties.
- In every plan, a lot's portions add up to exactly what's left of it, or else the lot is held and
  has none. A withdrawn lot is neither planned nor held.
- All day, a lot's batches and what hasn't been pulped add up to its latest weight.
- A weighing is refused just when it's less than has gone to the pulper. It changes no batch, and
  doesn't bring the lot back if it's withdrawn.
- A lot can be withdrawn or restored just when some of it is unpulped, and its limit for pulping
  hasn't come.
- A correction is refused just when the lot has been sent to a tank with another that isn't of the new
  variety. Otherwise it sets the lot's variety and keeps the old one for the record. It changes no
  weight, batch or other lot, and doesn't bring back a withdrawn lot.
- No lot is dropped, and its name and time of picking never change. Its variety only changes by a
  correction that's kept.
- A batch's shares of the beds add up to the batch, and no bed is given more than it holds.
- A confirmation is only accepted for a task that's still open, with a time between its issue and
  now, or for a washing, between the end of the shortest fermentation and now. So no washed batch
  has a shorter fermentation on record. No task is taken back, and no confirmed time changes.
- A time without a date is never put on the wrong one of the days that the task was open. It's only
  put before a washing's order if the same time a day earlier would be too soon for that washing.
- A refused weighing, correction, withdrawal, restoring or confirmation changes nothing.
- `run` saves each change before it tells the crew, in a form that reads back the same. If it can't
  read the saved day as it starts, it doesn't begin a new one in its place. The proof stops at the
  call that saves the file.
- `run` only saves the day in the one folder that it opened and locked as it started. That an open
  folder stays the same one when it's moved is only tested.
- Each batch that awaits washing has just one turn. After every minute and every line, a fermenting
  batch's turn starts less than an hour from the one that the worker has noted as told, and agrees
  with it on being timely, overlong or without water. That the noted one is the last that was
  printed is only tested.
- The planner lists the begun lots first, and otherwise goes by time of picking. That the plan
  follows that list is only tested.

Checked before each pulping, where the worker would stop before it issued a bad task. It's proved
that nothing which breaks these rules gets past the checks:
- The batch is of one variety, fits an empty tank, fits on the beds, and has nothing of a withdrawn
  lot.
- The plan at that moment has water and drying space for all that's left of each lot being pulped, on
  top of the coffee in the tanks. That includes lots that were added, reweighed or restored. It
  supposes that the worker's water level and flow are right, and that tasks keep to their times, so
  a failing spring or a late crew can still make a batch overlong. In that plan
  ([src/coverage.stet](src/coverage.stet) spells it out):
  - The reservoir holds each planned task's water when that task starts. A task that's already under
    way, and needs more than is there, is taken to leave it empty.
  - Neither machine is hurried, or is given two loads at once.
  - Each new batch's washing lies between the limits on fermentation. A batch that's already in a
    tank is only overlong if the washer is too booked up to take it sooner.

Checked in the same way before each washing: the shortest fermentation has passed since the confirmed
time of pulping. A saved day is checked as it's read for weights that don't add up, mixed or
overfilled tanks, overfilled beds and early washings.

Only tested, much of it on generated days whose model crew goes by the printed orders alone:
- That the planner admits lots that fit, does without the larger tanks when it has to, and never
  trips those checks.
- That a plan only fills tanks that will be empty, and pulps a lot between its picking and its limit.
- That the worker's level follows the readings, the spring and each task's water, however late a
  task is confirmed.
- That with a steady spring and a crew that's neither late nor early, no lot is left half pulped or
  ferments too long.
- That a new lot doesn't take a begun one's place in the plan, even by sharing a tank.
- That the forecast finds the first minute with water for a task, and never reckons below empty.
- That a washing's water is there when it's issued, and that pulping stops when one batch's wait
  for water would make another overlong.
- That the orders name the right coffee, tanks, beds and litres.
- That the record shows every overlong fermentation, and gives a reason for each lot that's left.
- Which new lots are refused, how a typed variety is spelled, and what the crew is told and the
  record shows of a lot that's added, weighed, corrected, withdrawn or restored.
- That a day lasts until `open_until`.
- That a stopped day carries on from its original file after its lots have changed, and that folders
  saved by older versions still work.
- The reading of the day's file and the crew's lines and dates, the washing turns and the warnings.
- That nothing the crew was told is lost in a kill, a power cut or a failing disk, or when another
  worker's folder is moved.

[NOTES.md](NOTES.md) has the open questions and the finer rules, and [REVIEWS.md](REVIEWS.md) has what
reviews have found.
