# Notes

## Open questions
None.

## Rules that must always hold
1. Lots of different varieties never share a tank, and no correction makes it so afterwards.
2. A lot isn't pulped unless the current plan has water and drying space for all its rest, even if it was added, reweighed or restored. A withdrawn one never is.
3. The gram weights of a lot's portions and its rest always add up to its latest weight, and no weighing changes an issued batch. A correction changes no weight, and no issued batch's tank or confirmed times.
4. No tank is filled beyond its size, or filled again before it has been washed out.
5. Coffee isn't sent to be washed before the farmer's shortest fermentation, no recorded fermentation is shorter than that, and the record shows every fermentation that ran past the longest.
6. No task that was issued, and no confirmation, lot, weight, correction, withdrawal or restoring that was acknowledged, is forgotten after a power cut, or because another worker's folder was moved.
7. From its confirmed pulping until its washing is ordered, no batch's turn becomes overlong, or moves an hour, without the crew being told.

## Other rules
- Time goes in whole minutes, and the seconds of a typed time are dropped. A task's minutes and litres are rounded up. A task can be issued at any hour.
- Each day starts with empty tanks and beds, so the farmer leaves yesterday's full tanks out of today's file.
- Fermentation runs from the confirmation of pulping to the confirmation of washing. Exactly the longest time isn't overlong. A pulping that ends early by more than `spare` can make its batch overlong, since the washing's water comes no sooner.
- Varieties are the same only if they're spelled exactly alike. Two lots, tanks or beds can't have names that differ only in case.
- Lots that have been begun are planned first, then the rest in order of picking. A held lot doesn't block later ones, and no drying space is kept for it, even if it has been begun.
- Each lot's rest is tried with every tank, then without the largest size, then without the next too, and so on. The first try that fits all of it is taken, so a lot may still be held that another arrangement would fit. It's held for water if some try would fit with enough.
- A lot that never gets water or space waits until its limit for pulping, and is then left unpulped.
- Of a try's tanks, a portion goes to the empty one that takes the most of it, and of those the smallest. No batch is larger than one reservoir can pulp or wash, or than can be washed between the two limits on fermentation.
- Lots of one variety share a tank only if they're pulped together, and the one that joins has been picked and fits whole. Joining can take a lot ahead of one that was picked earlier, but never takes a new lot ahead of a begun one that's still to be planned.
- Beds fill in the order that they're listed, and none is freed during the day. Varieties may lie side by side on one.
- A task's water has to be in the reservoir when it's issued, and is subtracted once it's confirmed, as of the time that it ended. So a `water` reading is taken to include the water of each unconfirmed task, unless that task is then confirmed with a time before the reading.
- The reservoir is never reckoned below empty. A task under way that needs more than is there leaves it empty as it ends.
- Water only counts if it comes in time to wash a new batch between the limits on fermentation. A batch that's overlong only because the crew is late, or the washer is taken, doesn't stop the pulping.
- Batches are washed oldest first. One that will be overlong anyway gives way to those that can be saved, if that leaves fewer unwashed, or else fewer overlong minutes in all.
- A `water` or `spring` line revises every turn that it moves, and a confirmation revises the other batches' turns that it changes between timely, overlong and without water in sight. These revisions come before any orders, and `was` is the turn just before that line. Those that go by the turn last told come last, in batch order.
- `Its washing turn`, every revision and the plan that's shown at a start count as telling a turn. A typed `plan` doesn't.
- While a batch in a tank has no water in sight, or will be overlong for want of it, nothing more is pulped, not even the rest of a divided lot. That includes a batch that's made later by another's wait for water. Water more than 30 days off isn't in sight.
- An ordered washing can be confirmed with any time from the end of its shortest fermentation until now, even one that overlaps another washing. A time before the order that needs its date gets the same refusal as a task that's a day old.
- An issued task is never withdrawn, and a confirmation can't be taken back. An overdue one gets a reminder every 30 minutes.
- The day ends when any `open_until` has come, every batch is spread, and every lot has been pulped, is withdrawn or has passed its limit for pulping. Lots can be added until then. So withdrawing the last lot, or weighing it down to nothing, may end the day at once.
- The record gives the reason that first put a lot on its last hold, or the one that was given when it was last weighed, corrected or restored. Only `plan` shows the present reason.
- `record` shows the day as it stands by the computer's clock, even if the worker is stopped. It saves nothing.
- A day that's first run after every lot's limit for pulping is saved as finished, with each lot left as past that limit.
- A day's file can't be changed once its folder has been started, not even to match what the crew has added, weighed or corrected.
- A typed lot is listed last, and is planned like any other. Its time alone is when the clocks last showed it, and with a date it may be in the future. It's refused if its name is taken, in any case, or else if it has reached its limit for pulping.
- A typed variety takes the spelling of the other lots' present varieties, if just one spelling matches it, ignoring case. That's so even if it's typed just as the lot already has it. A typed variety, and an added lot's name, can't have a comma.
- A weighing sets a lot's whole weight, and is refused below what has been issued. It doesn't bring back a withdrawn lot. The record lists every weighing, even one that changed nothing.
- A correction sets the variety of a whole lot, including what has been pulped, at any time until the day ends. It doesn't bring back a withdrawn lot. The record lists every correction, oldest first and below the weighings, even one that changed nothing. A time of picking can't be corrected.
- Once a lot's pulping has been issued together with another's, a correction that would change its variety is refused, even after the tank is washed out. Lots aren't corrected together, and no batch is marked as mixed. Sharing that's only planned is no bar.
- A withdrawn rest isn't planned, held or left. Withdrawing and restoring can be repeated, but are refused for a lot that has no rest or has reached its limit.
- After adding, weighing, correcting or restoring, the crew is told that lot's pulping turn, or its hold with the present reason, before any news of other lots. Nothing is added for a lot that's withdrawn or has no rest. A lot that was already left keeps its reason and gets no line, even if it's weighed down to nothing and up again.
- To keep the arithmetic exact, a weight is at most a million tonnes, a volume a billion litres, a machine's use of water a million litres a tonne, and a timing limit 30 days. A typed weight beyond that, or a picking some 7,500 years off, isn't understood.
