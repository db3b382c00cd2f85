// Finds the files that the findings are about, which may have moved since, and searches them.
import ./findings { Finding }
import ./identity { FileId }
import ./pathnames
import ./search { KnownTexts }
import ./stays { Stay }
import ./wording

fn paths_of(stay: Stay) -> List<Text> {
  if stay.current_path() is some(now) { [now] } else { stay.paths }
}

// If the file is at none of its paths, they're all searched, since a board that packs its messages
// copies them to a new file of the same name. That search reports any that can't be opened.
fn paths_to_search(file: FileId, paths: [Text]) -> List<Text> {
  for path in paths {
    if not file.to_inode().is_at(path) { continue }
    there = FileId.of(pathnames.open_regular_file(path)) catch _ { continue }

    // The watch may not have learned the time of birth that can be read now.
    if file == there or (file.born is none and file.to_inode() == there.to_inode()) {
      return [path]
    }
  }

  names = paths.map(path => wording.name(path)).join(" or ")
  Console.print("Not seen: the affected file can't be found at {names}; trying what's there now")
  paths
}

// Returns the paths that were searched to their end. One that can't be doesn't stop the others.
pub fn search_files(findings: [Finding], texts: KnownTexts) -> List<Text> {
  files = Set.of(findings.map(finding => (finding.later.occupant.file, paths_of(finding.later))))
  var chosen = Set<Text>()
  for (file, paths) in files { chosen.extend(paths_to_search(file, paths)) }

  var searched = List<Text>()
  for path in chosen {
    Console.print("In {wording.name(path)}")
    _ = texts.print_hits_or_say_none(pathnames.open_regular_file(path)) catch e {
      Console.print("  couldn't be searched: {e.reason}")
      continue
    }

    searched.push(path)
  }

  searched
}
