# Notes

## Open questions
- **What does a gram weigh after pulping?** The spec gives no yields. Every weight, and every size of a tank or a bed, is in grams of picked cherry, so that portions can add up to the whole.
- **What happens to a lot that never gets water or space?** It waits until the farmer's limit for pulping has passed. Then it's left unpulped, and the record says why.
- **Is drying space kept for the rest of a divided lot while it's held?** No. The plan had space for all of it when it was begun, but if the water then fails, a smaller lot may go ahead and take that space, and the rest is left unpulped. So a 60 kg lot can cost 600 kg of a begun one, after six minutes without water. Keeping the space would lose the small lot whenever the water doesn't come back.
- **Should a held lot's reason change?** It doesn't. Those 600 kg are left for "not enough water", though the water came back and only space was lacking. Only `plan` shows the present reason.
- **What if the pulping ends early?** Fermentation starts sooner, but the washing's water doesn't come sooner. If that's by more than `spare`, which is 0 unless it's set, the batch can be overlong. While it's short of water, the rest of its lot is held. The alternative is a default for `spare`.
- **Can the computer's clock be trusted?** It is. If it jumps ahead, washing is issued early and lots are left for good. If it's set back, the mill's time stands still until it catches up, with a warning only at a start, and the record understates the fermentation by that much. The alternative is to stop and ask after a jump.
- **Do days overlap?** Each starts with empty tanks and beds, and knows nothing of another's. So the farmer has to leave yesterday's full tanks out of today's file, or the crew is told to pulp into them. A late lot can't be added to a day that has been started, and a mistaken confirmation can't be taken back.
- **How hard should the planner try?** It takes the first arrangement that works. With tanks of 100 and 400 kg, two 90 kg lots of one variety take a tank each, and a third lot is held, though sharing the large tank would fit all three.
- **Does the crew work at night?** The spec names no working hours, so a task can be issued at any hour.
- **May varieties share a drying bed?** The spec only keeps them apart in tanks. Batches lie side by side on a bed.

## Rules that must always hold
1. Lots of different varieties never share a tank.
2. A lot isn't pulped unless the current plan has water and drying space for it.
3. The gram weights of a divided lot's portions always add up to the whole.
4. No tank is filled beyond its size, or filled again before it has been washed out.
5. Coffee isn't sent to be washed before the farmer's shortest fermentation, and the record shows every fermentation that ran past the longest.
6. No task that was issued, and no confirmation that was acknowledged, is forgotten after a power cut.

## Other rules
- Time goes in whole minutes. A task's minutes and litres are rounded up.
- Fermentation runs from the confirmation of pulping to the confirmation of washing. Exactly the longest time isn't overlong.
- Varieties are the same only if they're spelled exactly alike. Two lots, tanks or beds can't have names that differ only in case.
- Lots that have been begun are planned first, then the rest in order of picking. A held lot doesn't block later ones.
- A portion goes to the empty tank that takes the most of it, and of those the smallest. No batch is larger than one reservoir can pulp or wash, or than can be washed between the two limits on fermentation.
- Lots of one variety share a tank only if they're pulped together, and the one that joins has been picked and fits whole. Joining can take a lot ahead of one that was picked earlier, but never takes a new lot ahead of a begun one that's still to be planned.
- Beds fill in the order that they're listed, and none is freed during the day.
- A task's water has to be in the reservoir when it's issued, and is subtracted once it's confirmed, as of the time that it ended. So a `water` reading is taken to include the water of each unconfirmed task, unless that task is then confirmed with a time before the reading.
- Water only counts if it comes in time to wash a new batch between the limits on fermentation. A batch that's overlong only because the crew is late, or the washer is taken, doesn't stop the pulping.
- Batches are washed oldest first. One that will be overlong anyway gives way to those that can be saved, if that leaves fewer unwashed, or else fewer overlong minutes in all.
- While a batch in a tank has no water in sight, or will be overlong for want of it, nothing more is pulped, not even the rest of a divided lot. That includes a batch that's made later by another's wait for water. Water more than 30 days off isn't in sight.
- An issued task is never withdrawn. An overdue one gets a reminder every 30 minutes.
- The day ends when every batch is spread, and every lot has been pulped or has passed its limit for pulping. The record gives the reason that first put a lot on its last hold.
- `record` shows the day as it stands by the computer's clock, even if the worker is stopped. It saves nothing.
- A day that's first run after every lot's limit for pulping is saved as finished, with each lot left as past that limit.
- A day's file can't be changed once its folder has been started.
- To keep the arithmetic exact, a weight is at most a million tonnes, a volume a billion litres, a machine's use of water a million litres a tonne, and a timing limit 30 days.
