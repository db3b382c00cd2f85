import cli
import error
import file_details
import io
import sockets
import system
import ./board { Board }
import ./destination
import ./findings
import ./history { History }
import ./options { Command, Layout, Request, Watch }
import ./report { Outcome, Printed }
import ./saving
import ./search { KnownTexts }
import ./sweep { Scope }
import ./timeline
import ./vacancies
import ./verdicts { Policy }
import ./watch { Schedule }
import ./wording

fn run_watch(path: Path, given: Watch) -> u8 {
  schedule = Schedule { interval: given.interval, max_samples: given.samples }

  // A signal is only taken between samples, so that the last sample is a whole one.
  sockets.receive_signals([:int, :term, :hup], signals => {
    watch.record(
      path,
      Board.new(given.pids, given.names),
      schedule,
      wait => signals.next(wait) is none,
    )
  })

  0
}

fn run_history(path: Path, layout: Layout) -> u8 {
  (recorded, policy) = layout.apply(history.load(path))
  timeline.print(recorded, policy)
  0
}

// What a report does after its findings.
type Plan = no_search | search(KnownTexts) | search_and_sweep(KnownTexts, Scope)

fn Plan.load(request: Request) -> Plan {
  claim if succeeds {
    (result is :search_and_sweep(_, _)) == (request.search is :all_data(_))
  }

  match request.search {
    :nowhere => :no_search
    :affected_files(texts) => :search(KnownTexts.load(texts))
    :all_data(texts) => {
      tops = request.layout.data_places.map(given => copy given.text())
      :search_and_sweep(KnownTexts.load(texts), Scope { tops, left_out: request.inputs() })
    }
  }
}

fn print_report(recorded: History, policy: Policy, plan: Plan) -> Outcome {
  match plan {
    :no_search => report.print(recorded, policy, none).outcome
    :search(known) => report.print(recorded, policy, known).outcome
    :search_and_sweep(known, scope) => {
      Printed { outcome, searched } = report.print(recorded, policy, known)
      for line in vacancies.lines(recorded, policy) { Console.print(line) }
      rest = Scope { ..scope, left_out: scope.left_out + searched }
      report.worse(outcome, sweep.print(recorded, policy.places, rest, known))
    }
  }
}

fn run_report(request: Request) -> u8 {
  // The exit code is the one that's due for the history that was asked for.
  claim if succeeds {
    any history.load(from) returned sampled {
      from == request.history
        and any Layout.apply(given, basis) returned applied {
          identical(given, request.layout)
            and identical(basis, sampled)
            and if request.search is :all_data(_) {
              any sweep.print returned swept {
                result
                  == report.worse_code(report.due_exit_code(applied.0, applied.1), swept.exit_code)
              }
            } else {
              result == report.due_exit_code(applied.0, applied.1)
            }
        }
    }
  }

  claim before saving.save(saved) { destination.check(saved) returned _ }

  sampled = history.load(request.history)
  plan = Plan.load(request)
  (recorded, policy) = request.layout.apply(sampled)
  target = request.output else return print_report(recorded, policy, plan).exit_code
  destination.check(target, recorded, policy.places, request.inputs())
  saving.save(target, (edit draft) => {
    with Console = edit draft { print_report(recorded, policy, plan).exit_code }
  })
}

fn run_search(texts: Path, files: [cli.File]) -> u8 {
  known = KnownTexts.load(texts)
  var hits = 0
  for given in files {
    file = file_details.open_regular_file(given.path())
    Console.print("In {wording.name(given.path().display())}")
    hits += known.print_hits_or_say_none(file)
  }

  if hits > 0 { 1 } else { 0 }
}

fn run(command: Command) -> u8 {
  // Apart from recording a history and saving a report, every command only reads.
  claim never uses files except [files.read, watch.record, saving.save, saving.Draft.write]

  // A command has done its job only if all that it printed was written.
  claim if succeeds and not command.is_saved() { Stdout.flush returned :done }
  claim before Console.print(_) { Stdout.flush never called }

  code = match command {
    :watch(file, given) => run_watch(file.path(), given)
    :history(file, layout) => run_history(file.path(), layout)
    :report(file, texts, layout, given) => run_report(Request(file, texts, layout, given))
    :search(texts, files) => run_search(texts.path(), files)
  }

  // A saved report printed nothing, and mustn't fail now that it has replaced the old one.
  if command.is_saved() { return code }
  if Stdout.flush() is :failed(reason) { fail error.other("output was lost: {reason}") }
  code
}

fn main() -> u8 {
  // A report's exit code is the program's, unless its output was lost.
  claim every run_report returned code {
    result == if Stdout.flush returned :failed(_) { 2 } else { code }
  }

  // A run that exits with 2 has saved no report.
  claim if result == 2 { saving.Draft.publish never returned _ }

  system.private_file_modes()  // A history has what /proc shows only to the board's user.
  command = cli.read<Command>("fdtwo") catch e { return cli.report(e) }
  run(command) catch e {
    if e is cli.Error(mistake) { cli.report(mistake) } else { io.report(2, "fdtwo: {e}") }
  }
}
