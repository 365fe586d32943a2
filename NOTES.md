# Notes

## Rules that must always hold
1. Lots of different varieties never share a tank, and no correction makes it so afterwards.
2. A lot isn't pulped unless the current plan has water and drying space for all its rest, even if it was added, reweighed or restored. A withdrawn one never is.
3. The gram weights of a lot's portions and its rest always add up to its latest weight, and no weighing changes an issued batch. A correction changes no weight, and no issued batch's tank or confirmed times.
4. No tank is filled beyond its size, or filled again before it has been washed out.
5. Coffee isn't sent to be washed before the farmer's shortest fermentation, no recorded fermentation is shorter than that, and the record shows every fermentation that ran past the longest.
6. No task that was issued, and no confirmation, lot, weight, correction, withdrawal or restoring that was acknowledged, is forgotten after a power cut, or because another worker's folder was moved.
7. From its confirmed pulping until its washing is ordered, no batch's turn becomes overlong, or moves an hour, without the crew being told.

## Other rules
These are the ones that neither SPEC.md nor README.md gives.

### The day
- Time goes in whole minutes, and the seconds of a typed time are dropped. A task's minutes and litres are rounded up.
- To keep the arithmetic exact, a weight is at most a million tonnes, a volume a billion litres, a machine's use of water a million litres a tonne, and a timing limit 30 days. A typed weight beyond that, or a picking some 7,500 years off, isn't understood.
- Two lots, tanks or beds can't have names that differ only in case.
- The day ends when any `open_until` has come, every batch is spread, and every lot has been pulped, is withdrawn or has reached its limit for pulping. So withdrawing the last lot, or weighing it down to nothing, may end the day at once.

### Planning
- A held lot doesn't block later ones, and no drying space is kept for it, even if it has been begun.
- A portion goes to the empty tank that takes the most of it, and of those the smallest. If a lot's rest won't all fit that way, it's tried without the largest size of tank, then without the next too, and so on. The first try that fits is taken, so a lot may still be held that another arrangement would fit. It's held for water if some try would fit with enough.
- No batch is larger than one reservoir can pulp or wash, or than can be washed between the two limits on fermentation.
- Lots of one variety share a tank only if they're pulped together, and the one that joins has been picked and fits whole. Joining can take a lot ahead of one that was picked earlier, but never takes a new lot ahead of a begun one that's still to be planned.
- Beds fill in the order that they're listed, and none is freed during the day. Varieties may lie side by side on one.

### Tasks and water
- A task can be issued at any hour, and an overdue one gets a reminder every 30 minutes.
- A task's water is subtracted once it's confirmed, as of the time that it ended. So a `water` reading is taken to include the water of each unconfirmed task, unless that task is then confirmed with a time before the reading.
- Fermentation runs from the confirmed time of pulping to that of washing, and exactly the longest time isn't overlong. A pulping that ends early by more than `spare` can make its batch overlong, since the washing's water comes no sooner.
- A washing's confirmed time may overlap another washing's.
- Every time that needs its date gets the same refusal, "that task is a day old or more…", even a time before the order of a washing that's newer than that.

### Washing turns
- Batches are washed oldest first. One that will be overlong anyway gives way to those that can be saved, if that leaves fewer unwashed, or else fewer overlong minutes in all.
- While a batch in a tank has no water in sight, or will be overlong because it or another waits for water, nothing more is pulped, not even the rest of a divided lot. One that's overlong only because the crew is late, or the washer is taken, doesn't stop the pulping. Water more than 30 days off isn't in sight.
- A `water` or `spring` line revises every turn that it moves, and a confirmation revises the other batches' turns that it changes between timely, overlong and without water in sight. These revisions come before any orders, and `was` is the turn just before that line. Those that go by the turn last told come last, in batch order.
- `Its washing turn`, every revision and the plan that's shown at a start count as telling a turn. A typed `plan` doesn't.

### Changes to lots
- A typed lot is listed last. It's refused if its name is taken, in any case, or else if it has reached its limit for pulping.
- A typed variety takes the spelling of the other lots' present varieties, if just one spelling matches it, ignoring case. That's so even if it's typed just as the lot already has it. A typed variety, and an added lot's name, can't have a comma.
- A tank that has been shared bars a change of variety even after it's washed out. Sharing that's only planned is no bar.
- Withdrawing and restoring can be repeated, and a withdrawn rest is never reported as left.
- After adding, weighing, correcting or restoring, the crew is told that lot's pulping turn, or its hold with the present reason, before any news of other lots. Nothing is added for a lot that's withdrawn or has no rest. A lot that was already left keeps its reason and gets no line, even if it's weighed down to nothing and up again.

### The record
- The record gives the reason that first put a lot on its last hold, or the one that was given when it was last weighed, corrected or restored. Only `plan` shows the present reason.
- It lists a lot's weighings and then its corrections, oldest first, even those that changed nothing.
- `record` shows the day as it stands by the computer's clock, even if the worker is stopped. It saves nothing.
