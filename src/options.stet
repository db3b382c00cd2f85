// The command line.
import cli
import error
import io
import system
import ./history { History }
import ./roles { Place, Role }
import ./verdicts { Policy }
import ./watch { Interval, SampleCount }

// Catches a data file landing in a descriptor that's still used for messages.
pub type Command =
  | watch(history: cli.File, Watch)                      // sample the board into a new history
  | history(history: cli.File, Layout)                   // show what each slot has held
  | report(history: cli.File, texts: cli.File?, Layout)  // show findings, and search their files
  | search(texts: cli.File, files: Files)                // find each line of TEXTS in these files

pub Command is cli.Cli

pub type Files = List<cli.File> where it.size > 0

pub data Watch {
  pids: List<Size>,            // follow this process and its descendants
  names: List<Text>,           // follow every process of this name, and their descendants
  interval: Interval = 100ms,  // the time from one sample to the next
  samples: SampleCount?,       // stop after this many samples
} where not (pids.is_empty() and names.is_empty()), "say what to watch, with --pid or --name"

pub Watch is cli.Cli {
  pids as "--pid PID"
  names as "--name NAME"
  interval as "--every DURATION"
}

pub data Layout {
  data_places: List<cli.File>,  // a data file, or a folder of them
  log_places: List<cli.File>,   // a log, or a folder of them
  slots: List<Size>,            // a descriptor that's always used for messages, besides 1 and 2
}

pub Layout is cli.Cli {
  data_places as "--data PATH"
  log_places as "--log PATH"
  slots as "--slot N"
}

pub fn Layout.policy(self, recorded: History) -> Policy {
  claim if succeeds { result.fits(recorded) }
  claim if succeeds {
    every descriptor: Size {
      result.message_slots.has(descriptor) == (descriptor is 1 | 2 or @slots.has(descriptor))
    }
  }

  places = @data_places.map(given => place(given, :data, recorded))
    + @log_places.map(given => place(given, :log, recorded))
  Policy.new(recorded, places, @slots + [1, 2])
}

// A mistyped place would match nothing, and so make a damaged board look clean.
fn place(given: cli.File, role: Role, recorded: History) -> Place {
  named = Place { path: resolve(given.path().display()), role }
  is_known = io.exists(given.path())
    or recorded.slots.any(
      (_, stays) => stays.any(stay => stay.paths.any(path => named.covers(path)))
    )
  if not is_known {
    fail error.other("{named.path} is neither on the disk nor in the history")
  }

  named
}

// Spells a path as a sample would, even if the end of it has since been removed.
fn resolve(path: Str) -> Text {
  io.real_path(system.any_path(path)) catch e {
    if e.reason is not :missing or path == "." or path.is_empty() { fail e }
    (folder, name) = match path.cut_last('/') {
      (whole, none) => (".", whole)
      ("", some(last)) => ("/", last)
      (above, some(last)) => (above, last)
    }

    if name.is_empty() { resolve(folder) } else { "{resolve(folder).trim_suffix("/")}/{name}" }
  }
}
