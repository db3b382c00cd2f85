import cli
import error
import file_details
import io
import sockets
import system
import ./board { Board }
import ./destination
import ./findings
import ./history { History }
import ./options { Command, Layout, Watch }
import ./report { Outcome, Printed }
import ./saving
import ./search { KnownTexts }
import ./sweep { Scope }
import ./timeline
import ./vacancies
import ./verdicts { Policy }
import ./watch { Schedule }
import ./wording

fn run_watch(path: Path, given: Watch) -> u8 {
  schedule = Schedule { interval: given.interval, max_samples: given.samples }

  // A signal is only taken between samples, so that the last sample is a whole one.
  sockets.receive_signals([:int, :term, :hup], signals => {
    watch.record(
      path,
      Board.new(given.pids, given.names),
      schedule,
      wait => signals.next(wait) is none,
    )
  })

  0
}

fn run_history(path: Path, layout: Layout) -> u8 {
  (recorded, policy) = layout.apply(history.load(path))
  timeline.print(recorded, policy)
  0
}

fn print_report(recorded: History, policy: Policy, known: KnownTexts?, scope: Scope?) -> Outcome {
  Printed { outcome, searched } = report.print(recorded, policy, known)
  (some(whole), some(wanted)) = (scope, known) else return outcome
  for line in vacancies.lines(recorded, policy) { Console.print(line) }
  rest = Scope { ..whole, left_out: whole.left_out + searched }
  report.worse(outcome, sweep.print(recorded, policy.places, rest, wanted))
}

fn run_report(path: Path, texts: cli.File?, layout: Layout, is_sweep: Bool, output: Path?) -> u8 {
  // The exit code is the one that's due for the history at this path.
  claim if succeeds and not layout.data_places.is_empty() and not (is_sweep and texts is none) {
    any history.load(from) returned sampled {
      from == path
        and any Layout.apply(given, basis) returned applied {
          identical(given, layout)
            and identical(basis, sampled)
            and if is_sweep {
              any sweep.print returned swept {
                result
                  == report.worse_code(report.due_exit_code(applied.0, applied.1), swept.exit_code)
              }
            } else {
              result == report.due_exit_code(applied.0, applied.1)
            }
        }
    }
  }

  claim before saving.save(saved) { destination.check(saved) returned _ }

  if is_sweep and texts is none {
    return cli.report(cli.invalid("fdtwo", "--sweep needs TEXTS, the file of texts to search for"))
  }

  if layout.data_places.is_empty() {
    return cli.report(cli.invalid("fdtwo", "say where the data files are, with --data"))
  }

  sampled = history.load(path)
  known = texts.map(file => KnownTexts.load(file.path()))
  (recorded, policy) = layout.apply(sampled)
  var inputs: List<Text> = [path.display()]
  if texts is some(file) { inputs.push(file.path().display()) }
  tops = layout.data_places.map(given => copy given.text())
  scope = if is_sweep { some(Scope { tops, left_out: inputs }) } else { none }

  target = output else return print_report(recorded, policy, known, scope).exit_code
  destination.check(target, recorded, policy.places, inputs)
  saving.save(target, (edit draft) => {
    with Console = edit draft { print_report(recorded, policy, known, scope).exit_code }
  })
}

fn run_search(texts: Path, files: [cli.File]) -> u8 {
  known = KnownTexts.load(texts)
  var hits = 0
  for given in files {
    file = file_details.open_regular_file(given.path())
    Console.print("In {wording.name(given.path().display())}")
    hits += known.print_hits(file)
  }

  if hits > 0 { 1 } else { 0 }
}

fn run(command: Command) -> u8 {
  // Apart from recording a history and saving a report, every command only reads.
  claim never uses files except [files.read, watch.record, saving.save, saving.Draft.write]

  // A command has done its job only if all that it printed was written.
  claim if succeeds and not command.is_saved() { Stdout.flush returned :done }
  claim before Console.print(_) { Stdout.flush never called }

  code = match command {
    :watch(file, given) => run_watch(file.path(), given)
    :history(file, layout) => run_history(file.path(), layout)
    :report(file, texts, layout, given) => {
      run_report(file.path(), texts, layout, given.sweep, given.output?.path())
    }
    :search(texts, files) => run_search(texts.path(), files)
  }

  // A saved report printed nothing, and mustn't fail now that it has replaced the old one.
  if command.is_saved() { return code }
  if Stdout.flush() is :failed(reason) { fail error.other("output was lost: {reason}") }
  code
}

fn main() -> u8 {
  // A report's exit code is the program's, unless its output was lost.
  claim every run_report returned code {
    result == if Stdout.flush returned :failed(_) { 2 } else { code }
  }

  // A run that exits with 2 has saved no report.
  claim if result == 2 { saving.Draft.publish never returned _ }

  system.private_file_modes()  // A history has what /proc shows only to the board's user.
  command = cli.read<Command>("fdtwo") catch e { return cli.report(e) }
  run(command) catch e { io.report(2, "fdtwo: {e}") }
}
