import system { FakeDisk }
import ./examples { board, places, stay }
import ./fake_files { history_of }

with Fs, Disk, FileInfo, FileControl = FakeDisk.new()

// Judges a slot that held a different file at each of these paths in turn.
fn verdicts_at(descriptor: Size, paths: [Str]) -> List<Verdict> {
  verdicts_of(descriptor, List.filled_by(paths.size, at => stay(at, [paths[at]])))
}

fn verdicts_of(descriptor: Size, stays: [Stay]) -> List<Verdict> {
  policy = Policy.new(history_of([]), places(), [])
  policy.judge(Slot { process: board, descriptor }, stays).map(judgment => judgment.verdict)
}

test "data in descriptor 2 is dangerous, whatever was there before" {
  earlier = each("/var/log/bbs", "/dev/tty", "/bbs/1.msg", "/bbs/2.msg")
  expect verdicts_at(2, [earlier, "/bbs/1.msg"])[1] == :dangerous
}

test "data that was in descriptor 2 from the first sample is a suspect" {
  expect verdicts_at(2, ["/bbs/1.msg"]) == [:suspect]
}

test "other slots are reused freely" {
  expect verdicts_at(5, ["/bbs/1.msg", "/etc/motd", "/etc/motd", "/bbs/2.msg", "/bbs/2.msg"])
    == [:first_seen, :reuse, :reuse, :reuse, :reuse]
}

test "a slot that has held a log stays a message slot" {
  expect verdicts_at(5, ["/bbs/1.msg", "/var/log/bbs", "/etc/motd", "/bbs/1.msg"])
    == [:first_seen, :reuse, :reuse, :dangerous]
}

test "reading a log doesn't make a message slot" {
  var viewed = stay(1, ["/var/log/bbs"])
  viewed.occupant.is_writable = false
  expect verdicts_of(5, [viewed, stay(2, ["/bbs/1.msg"])]) == [:first_seen, :reuse]
}

test "a fresh file at a log's path is rotation, even after the log was seen to move" {
  expect verdicts_at(5, ["/var/log/bbs", "/var/log/bbs"]) == [:first_seen, :rotation]
  expect verdicts_at(2, ["/tmp/undeclared", "/tmp/undeclared"]) == [:first_seen, :rotation]

  moved = stay(1, ["/bbs/error.log", "/bbs/error.log.1"])
  expect verdicts_of(2, [moved, stay(2, ["/bbs/error.log"])]) == [:first_seen, :rotation]
}

test "the same log opened again, or another log, isn't rotation" {
  log = stay(1, ["/var/log/bbs"])
  expect verdicts_of(2, [log, log, stay(2, ["/var/log/other"])]) == [:first_seen, :reuse, :reuse]
}
