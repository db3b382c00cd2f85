// Watches drawn families of processes through a fake /proc, and compares the findings with a model.
import io
import sim
import system { FakeDisk }
import unix { FakeProcess }
import ./board { Board }
import ./examples { places, stat_line }
import ./fake_files { show_descriptor }
import ./findings
import ./verdicts { Policy }
import ./watch { Schedule }

with Fs, Disk, FileInfo, FileControl = FakeDisk.new(), Process = FakeProcess.new()

const sample_count = 4

table Held    | path: Str        | flags: Str {
  written_log | "/bbs/error.log" | "01"
  viewed_log  | "/bbs/error.log" | "00"
  message     | "/bbs/1.msg"     | "01"
}

// A process as one sample finds it.
data Look { name: Text, descriptors: Map<Int, Held> }

// `looks` are by the sample's number.
data Life { parent: Int, first: Int, looks: Map<Int, Look> }

fn draw_look() -> Look {
  var descriptors = Map<Int, Held>()
  for descriptor in 3..=4 {
    if Held.all.get(Sim.below(4)) is some(held) { descriptors[descriptor] = held }
  }

  Look { name: if Sim.below(5) < 4 { "bbs" } else { "door" }, descriptors }
}

// Pids wrap around, so a child's may be lower than its parent's.
fn draw_family() -> Map<Int, Life> {
  var family = Map<Int, Life>(), pids: List<Int> = [40, 41, 42, 43]
  while not pids.is_empty() {
    parent = if family.is_empty() { 1 } else { sim.one_of(family.keys()) }
    first = min((family.get(parent)?.first else 1) + Sim.below(2), sample_count)
    last = max(first, sample_count - Sim.below(4))
    var looks = Map<Int, Look>()
    for number in first..=last { looks[number] = draw_look() }
    family[pids.remove(Sim.below(pids.size))] = Life { parent, first, looks }
  }

  family
}

fn show_in_proc(family: Map<Int, Life>, number: Int) {
  io.remove_tree("/proc")
  io.make_folders("/proc")
  for pid, life in family {
    look = life.looks.get(number) else continue
    io.make_folders("/proc/{pid}/fd")
    stat = stat_line(ProcessId { pid, started: 7 }, life.parent, look.name)
    Fs.files["/proc/{pid}/stat"] = stat.bytes
    for descriptor, held in look.descriptors {
      show_descriptor(pid, descriptor, held.path, held.flags)
    }
  }
}

fn watch_family(family: Map<Int, Life>) -> History {
  var number = 1
  show_in_proc(family, number)
  schedule = Schedule { interval: 1s, max_samples: sample_count }
  watch.record("history", Board.new([], ["bbs", "door"]), schedule, _ => {
    number += 1
    show_in_proc(family, number) catch e { panic("the test couldn't change the board: {e}") }
    true
  })

  history.load("history")
}

fn is_message_slot(family: Map<Int, Life>, life: Life, descriptor: Int, number: Int) -> Bool {
  if life.looks.any(
    (at, look) => at <= number and look.descriptors.get(descriptor) == :written_log
  ) {
    return true
  }

  parent = family.get(life.parent) else return false
  parent.looks.get(life.first)?.name == life.looks.get(life.first)?.name
    and is_message_slot(family, parent, descriptor, life.first)
}

data Alarm { pid: Int, descriptor: Int, number: Int, is_suspect: Bool }

fn expected_alarms(family: Map<Int, Life>) -> Set<Alarm> {
  var alarms = Set<Alarm>()
  for pid, life in family {
    for number, look in life.looks {
      for descriptor, held in look.descriptors {
        is_new = life.looks.get(number - 1)?.descriptors.get(descriptor) != held
        if held is :message and is_new and is_message_slot(family, life, descriptor, number) {
          was_used =
            life.looks.any((at, other) => at < number and other.descriptors.has(descriptor))
          alarms.add(Alarm { pid, descriptor, number, is_suspect: not was_used })
        }
      }
    }
  }

  alarms
}

test "data is found in every message slot, own or inherited, and in no other" (_run: Int) {
  family = draw_family()
  recorded = watch_family(family)
  review = findings.review(recorded, Policy.new(recorded, places(), []))
  alarms = review.findings.map(finding => Alarm {
    pid: finding.later.slot.process.pid,
    descriptor: finding.later.slot.descriptor,
    number: finding.later.first.number,
    is_suspect: finding.earlier is none,
  })

  expect Set.of(alarms) == expected_alarms(family)
}
