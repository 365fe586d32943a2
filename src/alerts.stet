// Warnings that come from the passing of time alone.
import ./mill { Mill }
import ./units { length }

const reminder_interval = 30

// Returns the warnings that fell due after `since`, up to the mill's present time.
pub fn due_after(mill: Mill, since: Int) -> List<Text> {
  var alerts = List<Text>()
  for index, batch in mill.batches {
    if batch.open_task() is some(task) {
      // A task that needs no machine is due as soon as it's issued.
      machine = task.work.machine(mill.day)
      due = machine?.due_time(batch.load.grams(), task.issued) else task.issued
      if reminders_by(mill.now, due) > reminders_by(since, due) {
        reply = "{task.work.confirmation} {index + 1}"
        alerts.push("Still waiting for \"{reply}\", {length(mill.now - task.issued)} on.")
      }
    }

    if batch.stage is :fermenting(pulped) | :washing(pulped, _) {
      longest = mill.day.limits.ferment_at_most
      if since <= pulped + longest < mill.now {
        alerts.push("OVERLONG: batch {index + 1} has fermented for more than {length(longest)}.")
      }
    }
  }

  alerts
}

fn reminders_by(time: Int, due: Int) -> Int { max(time - due, 0) / reminder_interval }
