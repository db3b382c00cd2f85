// How paths are spelled, and where they lead.
import file_details
import io
import system
import unix { Metadata }

pub fn joined(top: Str, below: Str) -> Text {
  if below.is_empty() { copy top } else { "{top.trim_suffix("/")}/{below}" }
}

// Linux takes a name with a slash after it to be a folder's.
pub fn without_slashes(given: Str) -> Str {
  var name = given
  while name.size > 1 and name.ends_with("/") { name = name.trim_suffix("/") }
  name
}

// Says whether a call failed only because there's nothing at its path.
pub fn means_absent(reason: system.FsError) -> Bool { reason is :missing | :not_folder }

pub fn real_path(path: Str) -> Text { io.real_path(system.any_path(path)) }

pub fn is_folder(path: Str) -> Bool { io.stat(system.any_path(path))?.kind == :folder }

pub fn open_regular_file(path: Str) -> io.File {
  file_details.open_regular_file(system.any_path(path))
}

// Linux's PATH_MAX. A longer path is invalid, as is a link that leads round in a loop.
const max_path_bytes = 4096

// Returns none if the path leads nowhere.
pub fn target_of(path: Str) -> Metadata? {
  file_details.metadata(system.any_path(path), true) catch e {
    if e.reason is not :invalid or system.raw_name_bytes(path).size >= max_path_bytes { fail e }
    none
  }
}

// The ways that a sample may have spelled a path, beginning with how one would now. Since the
// watch, any part of it may have been removed, or replaced by a link.
pub fn spellings(path: Str) -> List<Text> {
  (folder, name) = match path.cut_last('/') {
    (whole, none) => (".", whole)
    ("", some(last)) => ("/", last)
    (above, some(last)) => (above, last)
  }

  if folder == path or name == ".." { return [real_path(path)] }
  if name is "" | "." { return spellings(folder) }

  var found = List<Text>()
  found.push(real_path(path)) catch io.Error { reason: :missing, .. } {}
  for above in spellings(folder) { found.push_unique("{above.trim_suffix("/")}/{name}") }
  found
}

// Linux's MAXSYMLINKS. A longer chain of links leads nowhere.
const max_links = 40

// Follows the links at an absolute path as far as they go, which `real_path` won't do for one
// that's broken.
pub fn end_of_links(path: Str) -> Text {
  var end = copy path
  for _ in 0..max_links {
    if file_details.metadata(system.any_path(end), false)?.kind != :link { break }
    folder = real_path("{end.cut_last('/').0}/")
    target = system.decode_file_name(file_details.link_target(system.any_path(end)))
    end = if target.starts_with("/") { target } else { joined(folder, target) }
  }

  spellings(end)[0]
}
