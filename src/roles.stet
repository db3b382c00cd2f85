// Which files are data and which are logs, going by the places that the operator named.
import ./history { History }
import ./stays { Stay }

pub type Role = data | log

// A file, or a folder and all that's below it. The path is absolute. A --data or a --log has a
// place for each way that a sample may have spelled it, so the path may go through what's now a
// link.
pub data Place { path: Text, role: Role }

pub fn Place.covers(self, path: Str) -> Bool {
  // Only whole names count, so /bbs doesn't cover /bbs2.
  claim result
    == (@path.bytes.is_prefix_of(path.bytes)
      and (path.size == @path.size or path[@path.size] == '/' or @path == "/"))

  rest = path.strip_prefix(@path) else return false
  rest.is_empty() or rest.starts_with("/") or @path == "/"
}

// It's the narrowest place that covers the path, and data wins a tie.
spec fn Place.decides(self, places: [Place], path: Str) -> Bool {
  @covers(path) and every other in places {
    if other.covers(path) {
      other.path.size < @path.size
        or (other.path == @path and (@role is :data or other.role is :log))
    }
  }
}

// The narrowest place decides, so logs can be kept among data, and data among logs.
pub fn role_of_path(places: [Place], path: Str) -> Role? {
  claim (result is none) == every place in places { not place.covers(path) }
  claim every place in places {
    if place.decides(places, path) { result == place.role }
  }

  claim if result is not none {
    any place in places { place.decides(places, path) }
  }

  covering = places.filter(place => place.covers(path))
  covering.max_by(place => (place.path.size, place.role is :data))?.role
}

spec fn is_outside(places: [Place], paths: [Text]) -> Bool {
  every path in paths { role_of_path(places, path) is none }
}

// A file keeps the first role that it's given, so a log that's rotated to a name among the data is
// still a log, and a data file that's moved away is still data.
pub fn role_of(places: [Place], stay: Stay) -> Role? {
  claim (result is none) == (stay.occupant.kind is not :file or is_outside(places, stay.paths))
  claim if result is not none {
    any at in 0..stay.paths.size {
      is_outside(places, stay.paths[..at]) and result == role_of_path(places, stay.paths[at])
    }
  }

  if stay.occupant.kind is not :file { return none }
  for path in stay.paths {
    if role_of_path(places, path) is some(role) { return role }
  }

  none
}

pub fn writes_log(places: [Place], stay: Stay) -> Bool {
  stay.occupant.is_writable and role_of(places, stay) == :log
}

// A file with no path has no role. And with no time of birth, a log that's moved among the data
// looks just like a data file that has been given the log's inode.
pub fn may_be_unseen_data(places: [Place], stay: Stay) -> Bool {
  if stay.paths.is_empty() { return stay.occupant.kind is :file }
  stay.occupant.file.born is none
    and role_of(places, stay) == :log
    and stay.paths.any(path => role_of_path(places, path) == :data)
}

// Only a --log that covers one of its paths can keep a file that's seen among the data from being
// data.
pub proof fn data_is_never_overlooked(places: [Place], stay: Stay, home: Place, seen: Text) {
  require stay.occupant.kind is :file and stay.paths.has(seen)
  require places.has(home) and home.role is :data and home.covers(seen)
  require every place in places {
    place.role is :data or every path in stay.paths { not place.covers(path) }
  }

  claim role_of(places, stay) == :data
}

// A path that's added last gives a role only to a file that had none.
pub proof fn a_last_path_decides_last(places: [Place], was: Stay, stay: Stay, now: Text) {
  require stay.occupant == was.occupant and stay.occupant.kind is :file
  require stay.paths == was.paths + [now]
  claim role_of(places, stay)
    == if role_of(places, was) is some(role) { some(role) } else { role_of_path(places, now) }
}

// A file with a time of birth has one role throughout a history, in every slot and process.
pub proof fn a_file_has_one_role(recorded: History, places: [Place], one: Stay, other: Stay) {
  require recorded.stays_in(one.slot).has(one) and recorded.stays_in(other.slot).has(other)
  require one.occupant.kind is :file and other.occupant.kind is :file
  require one.occupant.file == other.occupant.file and one.occupant.file.born is not none
  claim role_of(places, one) == role_of(places, other)
}
