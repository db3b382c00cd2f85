// Decides what a saved report may replace, since the board's files are never altered.
import io
import system { Overwrite }
import ./history { History }
import ./options
import ./roles { Place }
import ./samples { FileId }
import ./saving { NotSaved }
import ./survey

// The path is among the data or the logs, or a sample saw one of the board's files there.
fn is_boards_path(path: Str, recorded: History, places: [Place]) -> Bool {
  options.spellings(path).any(spelled => {
    places.any(place => place.covers(spelled))
      or recorded.slots.any((_, stays) => stays.any(stay => stay.paths.has(spelled)))
  })
}

fn refuse(path: Path, why: LogLine) -> never { fail NotSaved { path: path.display(), why } }

// `inputs` has the paths of the history and the texts.
pub fn overwrite_for(path: Path, recorded: History, places: [Place], inputs: [Text]) -> Overwrite {
  // Nothing is saved at a path that's among the data or the logs, or that the board had open.
  claim if succeeds {
    any options.spellings(given) returned names {
      given == path.display() and every name in names {
        (every place in places { not place.covers(name) }) and every _, stays in recorded.slots {
          every stay in stays { not stay.paths.has(name) }
        }
      }
    }
  }

  {
    is_boards = is_boards_path(path.display(), recorded, places)

    // The board may take a free path of its own while the report is being written.
    there = survey.target_of(path.display())
      else return if is_boards { :nothing } else { :anything }
    file = FileId { device: there.device, inode: there.inode }
    if there.kind is not :file { refuse(path, "it isn't a regular file") }
    if inputs.any(input => survey.has_inode_at(file, input)) {
      refuse(path, "it's the history or the texts")
    }

    if is_boards or survey.is_sampled(path.display(), recorded) or survey.is_among(file, places) {
      refuse(path, "it's one of the board's files")
    }

    :anything
  } catch io.Error(e) {
    refuse(path, "{e.reason}")
  }
}
