# Notes

## Open questions
- **What does a gram weigh after pulping?** The spec gives no yields. Every weight, and every size of a tank or a bed, is in grams of picked cherry, so that portions can add up to the whole.
- **What happens to a lot that never gets water or space?** It waits until the farmer's limit for pulping has passed. Then it's left unpulped, and the record says why.
- **Does the crew work at night?** The spec names no working hours, so a task can be issued at any hour.
- **May varieties share a drying bed?** The spec only keeps them apart in tanks. Batches lie side by side on a bed.

## Rules that must always hold
1. Lots of different varieties never share a tank.
2. A lot isn't pulped unless the current plan has water and drying space for it.
3. The gram weights of a divided lot's portions always add up to the whole.
4. No tank is filled beyond its size, or filled again before it has been washed out.
5. Coffee isn't sent to be washed before the farmer's shortest fermentation, and the record shows every fermentation that ran past the longest.
6. No task that was issued, and no confirmation that was acknowledged, is forgotten after a power cut.
