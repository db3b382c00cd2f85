// Which files are data and which are logs, going by the places that the operator named.
import ./stays { Stay }

pub type Role = data | log

// A file, or a folder and all that's below it. The path is absolute and has no links in it.
pub data Place { path: Text, role: Role }

pub fn Place.covers(self, path: Str) -> Bool {
  rest = path.strip_prefix(@path) else return false
  rest.is_empty() or rest.starts_with("/") or @path == "/"
}

// The narrowest place decides, so logs can be kept among data, and data among logs.
fn role_of_path(places: [Place], path: Str) -> Role? {
  covering = places.filter(place => place.covers(path))
  covering.max_by(place => (place.path.size, place.role is :data))?.role
}

// A file keeps the first role that it's given, so a log that's rotated to a name among the data is
// still a log, and a data file that's moved away is still data.
pub fn role_of(places: [Place], stay: Stay) -> Role? {
  if stay.occupant.kind is not :file { return none }
  for path in stay.paths {
    if role_of_path(places, path) is some(role) { return role }
  }

  none
}

pub fn writes_log(places: [Place], stay: Stay) -> Bool {
  stay.occupant.is_writable and role_of(places, stay) == :log
}
