// The command line.
import cli
import ./watch { Interval, SampleCount }

// Catches a data file landing in a descriptor that's still used for messages.
pub type Command =
  | watch(history: cli.File, Watch)  // sample the board's processes into a new history file

pub Command is cli.Cli

pub data Watch {
  pids: List<Size>,            // follow this process and its descendants
  names: List<Text>,           // follow every process of this name, and their descendants
  interval: Interval = 100ms,  // the time from one sample to the next
  samples: SampleCount?,       // stop after this many samples
} where not (pids.is_empty() and names.is_empty()), "say what to watch, with --pid or --name"

pub Watch is cli.Cli {
  pids as "--pid PID"
  names as "--name NAME"
  interval as "--every DURATION"
}
