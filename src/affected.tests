// Draws files that share inodes and have no times of birth, and checks which ones are searched.
import sim
import system { FakeDisk, FakeStdout }
import ./examples { closed, places, stay, written }
import ./fake_files { history_of }
import ./report
import ./stays { Stay }
import ./verdicts { Policy }

with Fs, Disk, FileInfo, FileControl = FakeDisk.new(), Stdout, Console = FakeStdout.new()

const all_paths: List<Text> = ["/bbs/1.msg", "/bbs/2.msg", "/bbs/error.log", "/spool"]

// Each file had an inode that any of the paths may have now.
fn draw_stays() -> List<Stay> {
  ids = all_paths.map(path => FileId.of(pathnames.open_regular_file(path)))
  List.filled_by(4, at => {
    var held = stay(0, [sim.one_of(all_paths)], 1 + at, 1 + at, 2 + Sim.below(2))
    held.occupant.file = FileId { ..sim.one_of(ids), born: none }
    closed(held)
  })
}

test "each affected file's path is searched once, and no other, whoever has its inode" (_run: Int) {
  for path in all_paths + ["texts"] { Fs.files[path] = "no carrier\n".bytes }
  recorded = history_of(written(draw_stays()))
  policy = Policy.new(recorded, places(), [])
  _ = report.print(recorded, policy, KnownTexts.load("texts"))

  affected = Set.of(findings.review(recorded, policy).findings.map(one => one.later.paths[0]))
  searched = Console.print.calls.map(call => call.args.t).filter(line => line.starts_with("In "))
  expect searched.sorted() == affected.map(path => "In \"{path}\"").sorted()
}
