# wetmill

wetmill runs a day at a small coffee wet mill, where picked cherry is pulped, fermented in tanks,
washed and spread on beds to dry. The farmer describes the day in a file. The program then tells the
crew what to do next, and they type a line when they've done it. It only starts on coffee that it has
the water and the drying space to finish, and it changes the plan when the spring runs low. At the
end, it prints a record of where all the coffee went.

## The words that it uses

- A **lot** is cherry of one variety that came in together, with a name, a weight and a time of
  picking. It's **begun** once some of it has been sent to the pulper, and its **rest** is the part
  that hasn't.
- A **batch** is one filling of a tank, which stays together from the pulper to the beds. A large lot
  is divided into portions for several batches, and small lots of one variety may share a batch.
- A **turn** is the time that's planned for a batch's washing. A lot's *pulping turn* is when its next
  pulping is planned.
- A lot is **held** while the plan has no water, drying space, tank or machine for all of its rest.
  It comes back into the plan if that changes.
- A lot is **left** if its rest is still waiting when the farmer's limit for pulping comes. That rest
  is never pulped.
- A batch is **overlong** if it ferments for longer than the farmer allows.
- The **worker** is the running program. Each pulping, washing or spreading that it orders is a
  **task**.

## Rehearse a day

Build the program, show the plan for the example day, and play that day through on a pretend clock.
These commands give the same answers on any date.

    stet build
    tmp/main plan examples/day.json
    tmp/main rehearse examples/day.json < examples/crew.txt

[examples/crew.txt](examples/crew.txt) has what the crew types, and
[examples/transcript.txt](examples/transcript.txt) has all that's printed. It begins like this:

    [Jan 06 14:00] Holding 300 kg of Hollow: not enough drying space.
    [Jan 06 14:00] PULP 400 kg of Ridge (Caturra) into T1, using 400 L. Then type: pulped 1
    [Jan 06 14:40] Batch 1 was pulped at Jan 06 14:40. Its washing turn: Jan 07 06:40.

The lot named Hollow is held, because the beds can't take it. The second line is the first order,
and ends with what to type once it's done. The crew types `pulped 1` at 14:40, and the batch is given
its turn.

## Work a real day

`run` follows the real clock, so its day file needs today's times. These lines copy the example with
the mill opening now and every lot just picked, and start that day in a new folder.

    day=tmp/$(date +%Y%m%d-%H%M%S)
    sed -E 's/"(opens|picked)": "[^"]*"/"\1": "'"$(date -Iseconds)"'"/' examples/day.json > "$day.json"
    tmp/main run "$day.json" "$day"

The worker shows the plan, orders the first pulping, and then watches the clock and the keyboard
together. It saves the day in the folder before it says anything, so after Ctrl-C or a power cut, the
same `run` line carries on. The folder keeps the crew's changes to the lots, and refuses a day file
that has been changed, even to match them. You can see the record at any time:

    tmp/main record "$day"

The program exits with 0 when it's done, 1 if the saved day or the output can't be read or written, 2
if it can't start with what it was given, and 3 if the input ends before the day does.

### What the crew types

| Type | To |
|-|-|
| `pulped 1`, `washed 1`, `spread 1` | confirm a batch's task |
| `water 700` | say how many litres the reservoir has now. Confirm any finished task first, or its water may be subtracted from the reading |
| `spring 60` | say how many litres an hour the spring gives now |
| `lot Top Field, Caturra, 85.5, 11:30` | add a lot, by its name, variety, kilograms and time of picking. A time alone is when the clocks last showed it. With a date, as in `2027-01-06 17:00`, it may be in the future |
| `weigh Ridge 640` | set a lot's whole weight in kilograms, to at most three decimals, including what's already in batches |
| `variety Gate, Bourbon` | correct a whole lot's variety, including what's already in batches. It can't be changed once the lot has been sent to a tank with another, since varieties never share one |
| `withdraw Gate`, `restore Gate` | take the rest of a lot out of the plan, since it was sold or never came, or bring it back |
| `plan` | see the current plan |
| `at 14:40` | move the clock on, in a rehearsal |

Names may have spaces, and can be typed in any case. Lots can be added until the day ends, so set
`open_until` if more are expected.

If a task was done earlier, add its time, as in `pulped 1 14:35`. Once the task is a day old, the time
needs its date, as in `pulped 1 2027-01-06 14:35`. A washing has to have been ordered, but its time
may be before the order, back to the end of the shortest fermentation. Once that end is a day old,
such a time needs its date too.

### When a turn changes

A batch is given its turn when its pulping is confirmed. Until its washing is ordered, a
`Revised washing turn` line comes as soon as that turn starts an hour or more from the one last told,
or changes between timely, overlong and without water in sight, whatever the cause. After a restart,
read the turns from the plan that the worker shows.

## The day file

For your own day, copy [examples/day.json](examples/day.json) and change it. Every weight is in grams
of picked cherry.

| Field | What it says |
|-|-|
| `opens` | when pulping may begin. Times are shown with this one's offset from UTC |
| `limits.pulp_within` | how soon after picking a lot has to have been pulped |
| `limits.ferment_at_least`, `ferment_at_most` | the shortest and the longest fermentation |
| `limits.spare` | how long before the longest a new batch's washing is planned to end (optional). It's also the margin for a pulping that ends early |
| `water` | the reservoir's size, what it holds when the worker is first started, and the spring's flow |
| `pulper`, `washer` | each one's speed, and the litres that it takes for a tonne |
| `tanks`, `beds` | their names, and how much cherry's beans each holds |
| `lots` | each one's name, variety and weight, and when it was or will be `picked`: a time of day on the date of `opens`, or a full time like that one |
| `open_until` | a time, written like `picked`, before which the day doesn't end, even with no lots (optional) |

## What could trip you up

- **An old date uses up the folder.** If a day is first run after every lot's limit for pulping, and
  after any `open_until`, it's saved as finished with every lot left. Mend the file, and use a new
  folder.
- **A time alone in the day file is on the date of `opens`, even after midnight.** If the mill opens
  at 14:00, then `02:00` is twelve hours before that. Write a full time for another date.
- **A variety's case matters in the day file.** Varieties are the same only if they're spelled
  exactly alike, so `caturra` won't share a tank with `Caturra`, and there's no warning.
- **Times are shown without their year,** so a mistyped year looks right. A lot that's dated next
  year is planned for then, with no warning.
- **Days that overlap each count on all the water and the washer.** Each also starts with empty tanks
  and beds, so leave yesterday's full tanks out of today's file.
- **The computer's clock is trusted.** If it jumps ahead, washing is ordered early and lots are left
  for good. If it's set back, the mill's time stands still until it catches up, with a warning only
  at a start, and the record understates the fermentation by that much.
- **A worker stays with its folder** if that's renamed or moved, and leaves alone whatever takes the
  old name, even a copy. Restart it with the folder's new name. If its folder is removed, it stops
  with exit code 1 as soon as it has anything to say, and acknowledges nothing more.
- **A copy of a folder has only what was saved before it was made.** Moving a folder to another disk
  is a copy and a removal, so stop the worker first. A state.json that's put into a running worker's
  folder is saved over.

## What's proved, and what's only tested

Some rules are proved for every input, some are checked as the program runs, and the others are only
tested. They all go by what the day file and the crew say. Reading those, finding the lot that the
crew named, and the wording of what's printed are only tested.

### Proved

**Plans**
- No planned batch mixes two varieties.
- In every plan, a lot's portions add up to exactly its rest, or else the lot is held or left and has
  none. A withdrawn lot is neither planned nor held.
- The planner lists the begun lots first, and otherwise goes by time of picking. That the plan
  follows that list is only tested.

**Weights**
- All day, a lot's portions in batches and its rest add up to its latest weight.
- A batch's shares of the beds add up to the batch, and no bed is given more than it holds.

**Changes to lots**
- No lot is dropped, and its name and time of picking never change. Its variety only changes by a
  correction that's kept.
- A weighing is refused just when it's less than has gone to the pulper. It changes no batch, and
  doesn't bring the lot back if it's withdrawn.
- A lot can be withdrawn or restored just when it has a rest, and its limit for pulping hasn't come.
- A correction is refused just when the lot has been sent to a tank with another that isn't of the new
  variety. Otherwise it sets the lot's variety and keeps the old one for the record. It changes no
  weight, batch or other lot, and doesn't bring back a withdrawn lot.
- A refused weighing, correction, withdrawal or restoring changes nothing.

**Confirmations**
- A confirmation is only accepted for a task that's still open, and a refused one changes nothing.
- Its time lies between the task's order and now, or for a washing, between the end of the shortest
  fermentation and now. So no washed batch has a shorter fermentation on record.
- A time without a date is never put on the wrong one of the days that the task was open. It's only
  put before a washing's order if the same time a day earlier would be too soon for that washing.
- No task is taken back, and no confirmed time changes.

**Turns**
- Each batch that awaits washing has just one turn.
- After every minute and every line, a fermenting batch's turn starts less than an hour from the one
  that the worker has noted as told, and agrees with it on being timely, overlong or without water.
  That the noted one is the last that was printed is only tested.

**Saving**
- `run` saves each change before it tells the crew, in a form that reads back the same. The proof
  stops at the call that saves the file.
- If it can't read the saved day as it starts, it doesn't begin a new one in its place.
- It only saves the day in the one folder that it opened and locked as it started. That an open
  folder stays the same one when it's moved is only tested.

### Checked as it runs

The worker would stop before it issued a task that broke these rules. It's proved that nothing which
breaks them gets past the checks.

**Before each pulping**
- The batch is of one variety, fits an empty tank, fits on the beds, and has nothing of a withdrawn
  lot.
- The plan at that moment has water and drying space for the whole rest of each lot being pulped, on
  top of the coffee in the tanks. That includes lots that were added, reweighed or restored.
- In that plan, the reservoir holds each planned task's water when that task starts. A task that's
  already under way, and needs more than is there, is taken to leave it empty.
- In that plan, neither machine is hurried, or is given two loads at once.
- In that plan, each new batch's washing lies between the limits on fermentation. A batch that's
  already in a tank is only overlong if the washer is too booked up to take it sooner.

The plan supposes that the worker's water level and flow are right, and that tasks keep to their
times, so a failing spring or a late crew can still make a batch overlong.
[src/coverage.stet](src/coverage.stet) spells out what it has to meet.

**Before each washing**
- The shortest fermentation has passed since the confirmed time of pulping.

A saved day is also checked as it's read, for weights that don't add up, mixed or overfilled tanks,
overfilled beds and early washings.

### Only tested

Much of this is tested on generated days, whose model crew goes by the printed orders alone.

**Plans**
- The planner admits lots that fit, does without the larger tanks when it has to, and never trips
  the checks above.
- A plan only fills tanks that will be empty, and pulps a lot between its picking and its limit.
- A new lot doesn't take a begun one's place in the plan, even by sharing a tank.
- With a steady spring and a crew that's neither late nor early, no lot ends half pulped or ferments
  too long.

**Water**
- The worker's level follows the readings, the spring and each task's water, however late a task is
  confirmed.
- The forecast finds the first minute with water for a task, and never reckons below empty.
- A washing's water is there when it's ordered, and pulping stops when one batch's wait for water
  would make another overlong.

**What's read and printed**
- The day file, and the crew's lines and dates, are read as this page says.
- The orders name the right coffee, tanks, beds and litres, and the turns and warnings are right.
- The record shows every overlong fermentation, and gives a reason for each lot that's left.
- The right new lots are refused, and a typed variety gets the right spelling. The crew is told, and
  the record shows, what became of a lot that's added, weighed, corrected, withdrawn or restored.

**Stopping and carrying on**
- A day lasts until `open_until`.
- A stopped day carries on from its original file after its lots have changed, and folders saved by
  older versions still work.
- Nothing that the crew was told is lost in a kill, a power cut or a failing disk, or when another
  worker's folder is moved.

## For programmers

[NOTES.md](NOTES.md) has the rules that must always hold, and the finer ones that this page leaves
out. Start reading at [src/worker.stet](src/worker.stet), which steps the day. `stet prove` proves the
claims, `stet test --scripts` runs the tests, and `stet release` writes a program to ship.
