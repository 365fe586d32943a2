// Keeps a day in its folder. The whole state is replaced at once, so after a crash it's the old
// one or the new one, and it can be read while the worker runs. The folder is passed open, and not
// by its path, since a path can come to name another day's folder.
import io
import json
import ./worker { Worker }

pub data Damaged { reason: Text }

// Returns none if no day has been started there.
pub fn load(folder: io.Folder) -> Worker? {
  // A day that can't be read is never mistaken for one that isn't there.
  claim if succeeds and result is none {
    any io.Folder.read failed e { e.reason is :missing }
  }

  saved = folder.read("state.json") catch io.Error { reason: :missing, .. } { return none }
  json.decode<Worker>(saved) catch e { fail Damaged { reason: "{e}" } }
}

pub fn save(folder: io.Folder, state: Worker) {
  // It only succeeds once the state is on the disk, in a form that reads back as it was.
  claim if succeeds {
    any io.Folder.save(place, _, contents, _, durable) returned _ {
      identical(place, folder) and durable and json.spells(contents, state)
    }
  }

  folder.save("state.json", json.encode(state))
}
