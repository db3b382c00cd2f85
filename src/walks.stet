// Walks through a folder at any depth, without following links. `top` has to be a real path, and
// `visit` gets each entry with its real path, and the part of that below `top`.
import file_trees { WalkEntry }
import system
import ./pathnames
import ./roles { Place, role_of_path }

// An entry that isn't wanted is skipped, along with all that's below it.
fn walk(top: Str, is_wanted: fn(Str) -> Bool, visit: fn(Str, Str, WalkEntry)) {
  file_trees.walk(system.any_path(top), entry => {
    below = system.decode_file_name(entry.relative_path)
    path = pathnames.joined(top, below)
    if not is_wanted(path) { return :skip }
    visit(path, below, entry)
    :enter
  })
}

pub fn through_all(top: Str, visit: fn(Str, Str, WalkEntry)) { walk(top, _ => true, visit) }

// Visits only what counts as data. A --data place inside a --log place needs a walk of its own.
pub fn through_data(top: Str, places: [Place], visit: fn(Str, Str, WalkEntry)) {
  walk(top, path => role_of_path(places, path) == :data, visit)
}
