// Sends what's printed to a file, which gets its name only once it's whole.
import file_changes { PendingFile, SaveOptions }
import file_details
import io
import system
import unix { FileInfo, Metadata }

pub data NotSaved { path: Text, why: LogLine }

pub NotSaved is Shown {
  fn text(self) -> LogLine { "the report can't be saved at {@path}: {@why}" }
}

// Stands in for the console. A print can't fail, so the first write that does is kept for `finish`.
// `printed` has all that it has been given, of which the file has the first `written` bytes.
pub type Draft {
  file: system.FileId,
  details: Metadata,
  written: Size = 0,
  unwritten: List<u8> = [],
  failure: system.FsError? = none,
  printed: ProofOnly<List<u8>> = proof_only([]),
}
  claim if @failure is none {
    @written <= @printed.size and @unwritten == @printed[@written..]
  }

fn Draft.new(file: system.FileId) -> Draft {
  match FileInfo.stat_of(file) {
    :ok(details) => Draft { file, details }
    :failed(reason) => fail reason
  }
}

// A report can be larger than memory.
const buffer_bytes = 1 << 16

pub Draft is Console {
  fn print(edit self, t: Str) { @add_line(t) }
  fn line(edit self, l: LogLine) { @add_line(l) }
}

fn Draft.add_line(edit self, line: Str) {
  claim @printed == old @printed + line.bytes + ['\n']

  @printed = proof_only(@printed + line.bytes + ['\n'])
  if @failure is not none { return }
  @unwritten.extend(line)
  @unwritten.push('\n')
  if @unwritten.size >= buffer_bytes {
    @write() catch e { @failure = e }
  }
}

fn Draft.write(edit self) {
  proved require @failure is none

  // Each byte goes to its own place in the file, and counts only once it's there.
  claim never uses files except [system.OpenFile.write_at]
  claim before system.OpenFile.write_at(_, at, bytes) {
    at == old @written and bytes == (old @printed)[at..]
  }

  claim succeeds == system.OpenFile.write_at returned _
  claim @written == if succeeds { @printed.size } else { old @written }

  @file.write_at(@written, @unwritten)
  @written += @unwritten.size
  @unwritten.clear()
}

fn Draft.finish(edit self) {
  claim if succeeds {
    @written == (old @printed).size and system.OpenFile.sync returned _
  }

  if @failure is some(reason) { fail reason }
  @write()
  @file.sync()
}

fn Draft.publish(edit self, pending: PendingFile, path: Path) {
  // It's renamed only after a look at the name has found no link.
  claim before PendingFile.commit_unsynced(_) {
    any file_details.metadata(named, follows) returned there {
      named == path and not follows and there?.kind != :link
    }
  }

  @finish() catch reason { fail io.error(path, reason) }

  // A rename would replace a link that has been made since the save began.
  if file_details.metadata(path, false)?.kind == :link { fail io.error(path, :link) }

  // A rename can take effect and still fail, as on a network's disk.
  pending.commit_unsynced() catch e {
    there = file_details.metadata(path, false) else fail e
    if not there.is_same_file(@details) { fail e }
  }
}

fn with_pending(path: Path, use: fn(PendingFile) fails io.Error) {
  options = SaveOptions { overwrite: :any_file }
  file_details.with_parent(path, (folder, name) => {
    file_changes.with_uncommitted_file_in(folder, name, options, use) catch e {
      // A draft that failed as it was being made or removed is only cleared away by the next.
      clearing = SaveOptions { overwrite: :anything }
      file_changes.with_uncommitted_file_in(folder, name, clearing, _ => {}) catch _ {}
      fail e
    }
  })
}

// `print` returns the exit code. If this fails, whatever was at `path` is still there.
pub fn save(path: Path, print: fn(edit Draft) -> u8) -> u8 {
  // It changes only a draft of its own, and the name that it was given.
  claim never uses files except [
    files.read,
    file_details.with_parent,
    file_changes.with_uncommitted_file_in,
    Draft.write,
    system.OpenFile.sync,
    PendingFile.commit_unsynced,
    PendingFile.commit,
  ]
  claim before file_details.with_parent(named, _) { named == path }

  // The draft gets the name only once all of it is on the disk, and nothing fails after that.
  claim before PendingFile.commit_unsynced(_) { Draft.finish returned _ }
  claim before PendingFile.commit(_) { Draft.finish returned _ }
  claim succeeds == Draft.publish returned _
  claim if fails {
    PendingFile.commit_unsynced never returned _ and PendingFile.commit never called
  }

  var saved: u8? = none
  with_pending(path, pending => {
    var draft = Draft.new(pending.file) catch reason { fail io.error(path, reason) }
    code = print(edit draft)
    draft.publish(pending, path)
    saved = code
    pending.commit()
  }) catch e {
    if saved is none { fail NotSaved { path: path.display(), why: "{e.reason}" } }

    // The old file is gone by now, so it's too late to fail.
    Log.line("fdtwo: the report is saved, but may not outlast a power cut: {e}")
  }

  saved else panic("a save neither failed nor finished")
}
