// Looks through the data for the files that the samples saw, which may have other names by now.
import file_trees
import io
import system
import unix { Metadata }
import ./history { History, Survey }
import ./identity { FileId, Inode }
import ./leases { Leases }
import ./pathnames
import ./roles { Place, role_of_path }
import ./walks

// `inodes` has the inode of each sampled file with a time of birth, and `found` the first data path
// so far of each file that has one of those.
type Surveyor {
  inodes: Set<Inode>,
  leases: Leases,
  found: Map<FileId, Text> = Map(),
  unexamined: Map<Text, system.FsError> = Map(),
  stray_links: Set<Text> = Set(),
}

fn Surveyor.new(files: [FileId]) -> Surveyor {
  Surveyor {
    inodes: Set.of(files.map(file => file.to_inode())),
    leases: Leases.read_once(),  // It opens only the files that may have been sampled.
  }
}

fn Surveyor.note_failure(edit self, path: Str, reason: system.FsError) {
  if not pathnames.means_absent(reason) { @unexamined[path] = reason }
}

fn Surveyor.examine(
  edit self,
  path: Str,
  details: Metadata?,
  open: fn() -> io.File? fails io.Error,
) {
  there = details else return
  if there.kind is not :file or not @inodes.has(Inode.of(there)) { return }

  @leases.fail_if_leased(path, there)
  file = open() else return
  edit first = @found.get_or_insert(FileId.of(file), path)
  if system.raw_name_bytes(path) < system.raw_name_bytes(first) { first = path }
}

fn Surveyor.follow(edit self, path: Str, places: [Place]) {
  target = pathnames.target_of(path)
  if target?.kind != :folder {
    @examine(path, target, () => pathnames.open_regular_file(path))
  } else if role_of_path(places, pathnames.real_path(path)) is none {
    @stray_links.add(path)
  }
}

fn Surveyor.visit(edit self, path: Str, entry: file_trees.WalkEntry, places: [Place]) {
  match entry.event {
    :failed(reason) => @note_failure(path, reason)
    :found(:link) => @follow(path, places)
    :found(:file) if not @inodes.is_empty() => {
      @examine(path, file_trees.metadata_of(entry), () => file_trees.open_entry(entry))
    }
    else => {}
  }
}

fn Surveyor.walk(edit self, top: Str, places: [Place]) {
  if not pathnames.is_folder(top) { return @follow(top, places) }

  walks.through_data(top, places, (path, _, entry) => {
    @visit(path, entry, places) catch e { @note_failure(path, e.reason) }
  })
}

pub fn of_data(recorded: History, places: [Place]) -> Survey {
  var surveyor = Surveyor.new(recorded.paths.keys())

  // A place has several spellings, and its files are named as a sample would name them now.
  var walked = Set<Text>()
  for place in places {
    if place.role is not :data { continue }
    {
      top = pathnames.real_path(place.path)
      if walked.add(top) { surveyor.walk(top, places) }
    } catch e {
      surveyor.note_failure(place.path, e.reason)
    }
  }

  // A file that has just been found still has its inode, so that's enough to know it by.
  var moved = Map<FileId, Text>()
  for file, now in surveyor.found {
    sampled = recorded.paths.get(file) else continue
    data_paths = sampled.filter(path => role_of_path(places, path) == :data)
    if not data_paths.any(path => path == now or file.to_inode().is_at(path)) { moved[file] = now }
  }

  Survey { moved, unexamined: surveyor.unexamined, stray_links: surveyor.stray_links.keys() }
}
