// How slots, occupants and samples are shown. Other programs choose the names, so each is escaped.
import codec
import system
import ./samples { ProcessId, Stamp }
import ./stays { Stay }

pub fn quoted(bytes: [u8]) -> Text { "\"{codec.escape_bytes(bytes).replace("\\'", "'")}\"" }

pub fn name(text: Str) -> Text { quoted(system.raw_name_bytes(text)) }

pub fn sample(stamp: Stamp) -> Text { "sample {stamp.number} at {stamp.time}" }

pub fn process(id: ProcessId, program: Str) -> Text { "{name(program)} (pid {id.pid})" }

pub fn slot(stay: Stay) -> Text {
  "descriptor {stay.slot.descriptor} of {process(stay.slot.process, stay.program)}"
}

pub fn occupant(stay: Stay) -> Text {
  kind = stay.occupant.kind.name
  access = if stay.occupant.is_writable { "" } else { " (read-only)" }
  now = if stay.current_path() is some(path) { ", now {name(path)}" } else { "" }
  sampled = stay.sampled_paths()
  if sampled.is_empty() {
    return "unnamed {kind} #{stay.occupant.file.inode}{now}{access}"
  }

  "{kind} {sampled.map(path => name(path)).join(", later ")}{now}{access}"
}

pub fn unexamined(path: Str, reason: system.FsError) -> Text {
  "{name(path)} couldn't be examined: {reason}"
}
