// Lists the names that a sweep goes through.
import system
import ./pathnames
import ./roles { Place }
import ./walks

// A path among the data, as it's spelled from its --data. One with a `failure` couldn't be listed.
pub data Name { bytes: List<u8>, failure: system.FsError? = none }

fn Name.new(spelled: Str, failure: system.FsError? = none) -> Name {
  Name { bytes: system.raw_name_bytes(spelled), failure }
}

// Remembers what has failed, so that it's listed only once, however it's spelled. `unlisted` has
// the real paths of the folders that couldn't be listed, and `missing` those of the places that
// have gone.
pub type Lister { unlisted: Set<Text>, missing: Set<Text> = Set() }

// `unlisted` has the real paths that the report has already said weren't seen.
pub fn Lister.new(unlisted: [Text]) -> Lister { Lister { unlisted: Set.of(unlisted) } }

fn Lister.failed_folder(edit self, spelled: Str, real_path: Str, reason: system.FsError) -> Name? {
  if pathnames.means_absent(reason) or not @unlisted.add(real_path) { return none }
  Name(spelled, reason)
}

fn Lister.missing_place(edit self, given: Str) -> Name? {
  path = pathnames.spellings(given)[0] catch _ { copy given }
  if not @missing.add(path) { return none }
  Name(given, :missing)
}

// If the place fails partway, it keeps the names that were found by then.
fn Lister.names_in_place(edit self, given: Str, places: [Place]) -> List<Name> {
  var names = List<Name>(), top = copy pathnames.without_slashes(given)
  {
    top = pathnames.real_path(top)
    if not pathnames.is_folder(top) { return [Name(pathnames.without_slashes(given))] }

    walks.through_data(top, places, (path, below, entry) => {
      found: Name? = match entry.event {
        :failed(reason) => @failed_folder(pathnames.joined(given, below), path, reason)
        :found(:file | :link) => Name(pathnames.joined(given, below))
        else => none
      }

      if take found is some(name) { names.push(name) }
    })
  } catch e {
    is_missing = pathnames.means_absent(e.reason)
    failed = if is_missing { @missing_place(given) } else { @failed_folder(given, top, e.reason) }
    if failed is some(name) { names.push(name) }
  }

  names
}

// `tops` has each --data as it was given. The names are in byte order.
pub fn Lister.names(edit self, places: [Place], tops: [Text]) -> List<Name> {
  var names = List<Name>()
  for given in tops { names.append(@names_in_place(given, places)) }
  names.sort_by(name => name.bytes[..])
  names.dedup()
  names
}

// A place that goes during a sweep takes with it the names that were still to come.
pub fn Lister.lost_places(edit self, tops: [Text]) -> List<Name> {
  tops.filter_map(given => {
    there = pathnames.target_of(pathnames.without_slashes(given)) catch _ { return none }
    if there is none { @missing_place(given) } else { none }
  })
}
