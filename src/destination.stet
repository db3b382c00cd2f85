// Decides where a report may be saved, since the board's files are never altered or added to.
import file_details
import io
import unix { Metadata }
import ./history { History }
import ./identity { FileId, Inode }
import ./leases { Leases }
import ./pathnames
import ./roles { Place }
import ./saving { NotSaved }
import ./walks

// The path is among the data or the logs, or a sample saw one of the board's files there.
fn is_boards_path(path: Str, recorded: History, places: [Place]) -> Bool {
  places.any(place => place.covers(path))
    or recorded.slots.any((_, stays) => stays.any(stay => stay.paths.has(path)))
}

// Whether the path leads to a file that a sample saw, going by its time of birth. That means
// opening the file, so it's done only if the inode matches.
fn is_sampled(path: Str, recorded: History) -> Bool {
  there = pathnames.target_of(path) else return false
  may_match = recorded.paths.any((file, _) => file.to_inode() == Inode.of(there))
  if there.kind is not :file or not may_match { return false }

  var leases = Leases.read_once()
  leases.fail_if_leased(path, there)
  recorded.paths.has(FileId.of(pathnames.open_regular_file(path)))
}

// Where a report would go. `path` has no links in it, and `folders` are all those above it.
type Spot { path: Text, file: Metadata?, folders: List<Metadata> }

fn Spot.new(spellings: [Text], file: Metadata?) -> Spot {
  var folders = List<Metadata>()
  for spelled in spellings {
    for at, byte in spelled.bytes {
      if byte == '/' and pathnames.target_of(spelled[..=at]) is some(folder) {
        folders.push(folder)
      }
    }
  }

  Spot { path: spellings[0], file, folders }
}

fn Spot.is_reached_by(self, path: Str) -> Bool {
  {
    there = pathnames.target_of(path) else return pathnames.end_of_links(path) == @path
    (@file is some(file) and file.is_same_file(there))
      or @folders.any(folder => folder.is_same_file(there))
  } catch _ {
    false
  }
}

// Whether a name in these places, data or log, leads to the spot or to a folder above it. What
// can't be examined is passed over, so that a report that says so can still be saved.
fn Spot.is_among(self, places: [Place]) -> Bool {
  var is_found = false, walked = Set<Text>()
  for place in places {
    if @is_reached_by(place.path) { return true }
    top = pathnames.real_path(place.path) catch _ { continue }
    if not walked.add(top) { continue }
    walks.through_all(top, (path, _, entry) => {
      may_reach = entry.event is :found(:link | :folder)
        or (entry.event is :found(:file) and @file is not none)
      if may_reach and @is_reached_by(path) { is_found = true }
    }) catch _ {}
  }

  is_found
}

fn refuse(path: Path, why: LogLine) -> never { fail NotSaved { path: path.display(), why } }

// Fails if a report mustn't be saved at the path. `inputs` has those of the history and the texts.
pub fn check(path: Path, recorded: History, places: [Place], inputs: [Text]) {
  // Nothing is saved at a path that's among the data or the logs, or that the board had open.
  claim if succeeds {
    any pathnames.spellings(given) returned names {
      given == path.display() and every name in names {
        (every place in places { not place.covers(name) }) and every _, stays in recorded.slots {
          every stay in stays { not stay.paths.has(name) }
        }
      }
    }
  }

  {
    there = file_details.metadata(path, false)
    if there is some(details) {
      if details.kind is :link { refuse(path, "it's a link") }
      if details.kind is not :file { refuse(path, "it isn't a regular file") }
      if inputs.any(input => Inode.of(details).is_at(input)) {
        refuse(path, "it's the history or the texts")
      }
    }

    spellings = pathnames.spellings(path.display())
    if spellings.any(spelled => is_boards_path(spelled, recorded, places))
        or is_sampled(path.display(), recorded)
        or Spot.new(spellings, there).is_among(places) {
      if there is none { refuse(path, "it would be among the board's files") }
      refuse(path, "it's one of the board's files")
    }
  } catch io.Error(e) {
    refuse(path, "{e.reason}")
  }
}
