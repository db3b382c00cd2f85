// Searches all the data for known text, since a sample misses a file that's only open for a moment.
import file_details
import io
import system
import unix { Metadata }
import ./history { History }
import ./identity { FileId, Inode }
import ./leases { Leases }
import ./listing { Lister, Name }
import ./pathnames
import ./report { Outcome }
import ./roles { Place, role_of }
import ./search { KnownTexts }
import ./wording

// `tops` has each --data as it was given, and `left_out` the paths of files not to sweep.
pub data Scope { tops: List<Text>, left_out: List<Text> }

table Age | label: Str {
  fresh   | "DAMAGED"
  old     | "OLD DAMAGE"
}

// Some disks keep times only to this much.
const time_margin = 2s

spec fn nanos(time: system.FileTime) -> Int { time.seconds * 1_000_000_000 + time.subsecond_nanos }

spec fn is_normal(time: system.FileTime) -> Bool { 0 <= time.subsecond_nanos < 1_000_000_000 }

// The time of modification can be set back, but that changes the file's status.
fn age_of(details: Metadata, watch_began: Moment) -> Age {
  spec limit = watch_began.micros() * 1000 - 2_000_000_000
  claim if watch_began >= Moment.epoch()
      and is_normal(details.modified)
      and is_normal(details.changed) {
    (result is :old) == (nanos(details.modified) < limit and nanos(details.changed) < limit)
  }

  cutoff = system.FileTime.of(watch_began - time_margin)
  if details.modified < cutoff and details.changed < cutoff { :old } else { :fresh }
}

// The counts are of the files that were searched to their end.
type Tally {
  swept: Int = 0,
  damaged: Int = 0,
  with_old_damage: Int = 0,
  has_fresh_damage: Bool = false,
  has_gap: Bool = false,
}

fn Tally.summary(self) -> Text {
  damage = "{@damaged.with_commas()} damaged, {@with_old_damage.with_commas()} with old damage"
  "Swept {@swept.with_noun("file")}: {damage}"
}

fn Tally.outcome(self) -> Outcome {
  if @has_fresh_damage { :alarming } else if @has_gap { :incomplete } else { :clean }
}

// `settled` has the inode of each file that needs no more searching, and a path to it. `logs` has
// the declared logs that can be known by their times of birth.
type Sweeper {
  watch_began: Moment,
  leases: Leases,
  settled: Map<Inode, Text> = Map(),
  logs: Set<FileId> = Set(),
  tally: Tally = Tally {},
}

fn Sweeper.new(recorded: History, places: [Place], scope: Scope) -> Sweeper {
  var sweeper = Sweeper { watch_began: recorded.started.time, leases: Leases.kept_fresh() }

  for path in scope.left_out {
    details = (pathnames.target_of(path) catch _ { none }) else continue
    sweeper.settled[Inode.of(details)] = path
  }

  for _, stays in recorded.slots {
    for stay in stays {
      if role_of(places, stay) == :log { sweeper.leave_out_log(stay.occupant.file, stay.paths) }
    }
  }

  sweeper
}

// Without a time of birth, a file that's elsewhere may be a message that only got the log's inode.
fn Sweeper.leave_out_log(edit self, log: FileId, paths: [Text]) {
  if log.born is not none {
    @logs.add(log)
  } else if paths.first_where(path => log.to_inode().is_at(path)) is some(path) {
    @settled[log.to_inode()] = path
  }
}

// A board that rewrites its messages during a sweep gives one message's inode to the next. So an
// inode stands for the same file only while it's still at the same path.
fn Sweeper.is_settled(self, inode: Inode) -> Bool {
  @settled.get(inode) is some(path) and inode.is_at(path)
}

// Returns none for anything that a sweep leaves out.
fn Sweeper.open(edit self, path: Str) -> io.File? {
  details = try pathnames.target_of(path)
  inode = Inode.of(details)
  if details.kind is not :file or @is_settled(inode) { return none }

  @settled[inode] = path
  @leases.fail_if_leased(path, details)
  file = pathnames.open_regular_file(path)
  if @logs.has(FileId.of(file)) { none } else { file }
}

fn Sweeper.print_gap(edit self, path: Str, reason: system.FsError) {
  report.print_gap(wording.unexamined(path, reason))
  @tally.has_gap = true
}

fn print_heading(age: Age, path: Str) { Console.print("{age.label}: {wording.name(path)}") }

fn Sweeper.search(edit self, path: Str, file: io.File, texts: KnownTexts) {
  claim @tally.has_fresh_damage == (old @tally.has_fresh_damage or print_heading(:fresh) called)
  claim @tally.has_gap == old @tally.has_gap
  claim if succeeds { KnownTexts.print_hits returned _ }

  opened = file_details.metadata_of(file)
  var heading: Age? = none
  _ = texts.print_hits(file, () => {
    if heading == :fresh { return }

    // Linux sets a file's times before it writes, so these show any change to what has been read.
    now = file_details.metadata_of(file)
    has_changed = (now.modified, now.changed) != (opened.modified, opened.changed)
    age = if has_changed { :fresh } else { age_of(opened, @watch_began) }
    if heading != age { print_heading(age, path) }
    heading = age
    if age is :fresh { @tally.has_fresh_damage = true }
  })

  @tally.swept += 1
  match heading {
    some(:fresh) => @tally.damaged += 1
    some(:old) => @tally.with_old_damage += 1
    none => {}
  }
}

fn Sweeper.visit(edit self, name: Name, texts: KnownTexts) {
  // It's searched to its end, or is said not to have been seen, unless it's left out or has gone.
  claim KnownTexts.print_hits returned _
    or report.print_gap called
    or Sweeper.open returned none
    or any Sweeper.open failed e { e.reason is :missing | :not_folder }

  claim @tally.has_fresh_damage == (old @tally.has_fresh_damage or print_heading(:fresh) called)
  claim @tally.has_gap == (old @tally.has_gap or report.print_gap called)

  path = system.decode_file_name(name.bytes)
  if name.failure is some(reason) { return @print_gap(path, reason) }

  opened = @open(path) catch e {
    if not pathnames.means_absent(e.reason) { @print_gap(path, e.reason) }
    return
  }

  file = opened else return
  @search(path, file, texts) catch e { @print_gap(path, e.reason) }
}

fn Sweeper.visit_all(edit self, names: [Name], texts: KnownTexts) {
  claim every name in names { Sweeper.visit(_, name) called }
  claim @tally.has_fresh_damage == (old @tally.has_fresh_damage or print_heading(:fresh) called)
  claim @tally.has_gap == (old @tally.has_gap or report.print_gap called)

  for name in names { @visit(name, texts) }
}

pub fn print(recorded: History, places: [Place], scope: Scope, texts: KnownTexts) -> Outcome {
  claim after Lister.names returned names { Sweeper.visit_all(_, names) called }
  claim after Lister.lost_places returned names { Sweeper.visit_all(_, names) called }

  // Old damage has no say in the exit code.
  claim result.exit_code
    == if print_heading(:fresh) called { 1 } else if report.print_gap called { 3 } else { 0 }

  var sweeper = Sweeper.new(recorded, places, scope)
  var lister = Lister.new(recorded.unexamined.keys())
  tops = scope.tops.sorted_by(given => system.raw_name_bytes(given))
  sweeper.visit_all(lister.names(places, tops), texts)
  sweeper.visit_all(lister.lost_places(tops), texts)
  Console.print(sweeper.tally.summary())
  sweeper.tally.outcome()
}
