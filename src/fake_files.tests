// Puts histories and descriptors on the fake disk of the test that calls these.
import file_details
import io
import system { FakeDisk }
import ./examples { stamp }
import ./history { Entry, History }

with Fs, Disk, FileInfo, FileControl = FakeDisk.new()

pub fn load_history(contents: [u8]) -> History {
  Fs.files["history"] = contents
  history.load("history")
}

// These entries come after the one that starts the watch, at sample 1.
pub fn history_of(entries: [Entry]) -> History {
  load_history(history.encode([:started(stamp(1))]) + history.encode(entries))
}

// Shows in /proc that the thread has this file open. The flags are in octal, as Linux gives them.
pub fn show_descriptor(thread: Int, descriptor: Int, path: Str, flags: Str = "01") {
  link: Path = "/proc/{thread}/fd/{descriptor}"
  if not Fs.files.has(path) { Fs.files[path] = [] }
  Fs.files["/proc/{thread}/fdinfo/{descriptor}"] = "pos:\t0\nflags:\t{flags}\n".bytes
  io.make_folders("/proc/{thread}/fd")
  io.remove(link)
  file_details.make_symlink(system.any_path(path), link)
}
