// The command line.
import cli
import error
import io
import ./history { History }
import ./pathnames
import ./roles { Place, Role }
import ./survey
import ./verdicts { Policy }
import ./watch { Interval, SampleCount }

// Catches a data file landing in a descriptor that's still used for messages.
pub type Command =
  // sample the board into a new history
  | watch(history: cli.File, Watch)
  // show what each slot has held
  | history(history: cli.File, Layout)
  // show findings, and search their files
  | report(history: cli.File, texts: cli.File?, Layout, Report)
  // find each line of TEXTS in these files
  | search(texts: cli.File, files: Files)

pub Command is cli.Cli

pub fn Command.is_saved(self) -> Bool {
  self is :report(_, _, _, given) and given.output is not none
}

pub type Files = List<cli.File> where it.size > 0

pub data Watch {
  pids: List<Size>,            // follow this process and its descendants
  names: List<Text>,           // follow every process of this name, and their descendants
  interval: Interval = 100ms,  // the time from one sample to the next
  samples: SampleCount?,       // stop after this many samples
} where not (pids.is_empty() and names.is_empty()), "say what to watch, with --pid or --name"

pub Watch is cli.Cli {
  pids as "--pid PID"
  names as "--name NAME"
  interval as "--every DURATION"
}

pub data Layout {
  data_places: List<cli.File>,  // a data file, or a folder of them
  log_places: List<cli.File>,   // a log, or a folder of them
  slots: List<Size>,            // a descriptor that's always used for messages, besides 1 and 2
}

pub Layout is cli.Cli {
  data_places as "--data PATH"
  log_places as "--log PATH"
  slots as "--slot N"
}

pub data Report {
  sweep: Bool,        // also list vacant message slots, and search all the data for TEXTS
  output: cli.File?,  // save the report in this file, in place of printing it
}

pub Report is cli.Cli { output as "--output FILE" }

// Where a report looks for known text, with the path of TEXTS.
pub type Search = nowhere | affected_files(texts: Path) | all_data(texts: Path)

// A report's command line, once its parts are known to go together.
pub data Request { history: Path, layout: Layout, search: Search, output: Path? }

pub fn Request.new(file: cli.File, texts: cli.File?, layout: Layout, given: Report) -> Request {
  claim succeeds == not (layout.data_places.is_empty() or (given.sweep and texts is none))
  claim if succeeds {
    identical(result.layout, layout) and (result.search is :all_data(_)) == given.sweep
  }

  search: Search = match (texts?.path(), given.sweep) {
    (none, false) => :nowhere
    (some(path), false) => :affected_files(path)
    (some(path), true) => :all_data(path)
    (none, true) =>
      fail cli.invalid("fdtwo", "--sweep needs TEXTS, the file of texts to search for")
  }

  if layout.data_places.is_empty() {
    fail cli.invalid("fdtwo", "say where the data files are, with --data")
  }

  Request { history: file.path(), layout, search, output: given.output?.path() }
}

// The paths of the history and any texts, which are neither swept nor replaced.
pub fn Request.inputs(self) -> List<Text> {
  match @search {
    :nowhere => [@history.display()]
    :affected_files(texts) | :all_data(texts) => [@history.display(), texts.display()]
  }
}

// Adds to the history where its files are now, and returns it with the policy to judge it by.
pub fn Layout.apply(self, take recorded: History) -> (History, Policy) {
  claim if succeeds { result.1.fits(result.0) }
  claim if succeeds { result.1.has_named_slots == not @slots.is_empty() }
  claim if succeeds {
    any survey.of_data(basis, places) returned found {
      identical(basis, old recorded)
        and places == result.1.places
        and result.0.combines(old recorded, found)
    }
  }

  claim if succeeds {
    every descriptor: Size {
      result.1.message_slots.has(descriptor) == (descriptor is 1 | 2 or @slots.has(descriptor))
    }
  }

  places = @data_places.flat_map(given => places_for(given, :data, recorded))
    + @log_places.flat_map(given => places_for(given, :log, recorded))
  recorded.add_survey(survey.of_data(recorded, places))
  policy = Policy.new(recorded, places, @slots)
  (recorded, policy)
}

// A mistyped place would match nothing, and so make a damaged board look clean.
fn places_for(given: cli.File, role: Role, recorded: History) -> List<Place> {
  named = pathnames.spellings(given.path().display()).map(path => Place { path, role })
  is_known = io.exists(given.path()) or named.any(place => is_in_history(place, recorded))
  if not is_known {
    fail error.other("{named[0].path} is neither on the disk nor in the history")
  }

  named
}

fn is_in_history(place: Place, recorded: History) -> Bool {
  recorded.slots.any((_, stays) => stays.any(stay => stay.paths.any(path => place.covers(path))))
}
