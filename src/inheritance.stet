// Works out the message slots that each forked child starts with.
import ./history { History }
import ./roles { Place, writes_log }
import ./samples { ProcessId }

// Gives the sample in which each of a process's descriptors first had a log open for writing.
fn log_slots(recorded: History, places: [Place]) -> Map<ProcessId, Map<Size, Size>> {
  var found = Map<ProcessId, Map<Size, Size>>()
  for slot, stays in recorded.slots {
    earliest = stays.first_where(stay => writes_log(places, stay)) else continue
    found.get_or_insert(slot.process, Map())[slot.descriptor] = earliest.first.number
  }

  found
}

// One sample can find several generations in any order, so this goes down from the ancestors.
pub fn inherited_slots(recorded: History, places: [Place]) -> Map<ProcessId, List<Size>> {
  own = log_slots(recorded, places)
  forks_by_parent = recorded.forks.values().group_by(fork => fork.parent)

  var inherited = Map<ProcessId, List<Size>>()
  var pending = forks_by_parent.keys().filter(parent => not recorded.forks.has(parent))
  while pending.pop() is some(parent) {
    forks = forks_by_parent.get(parent) else continue
    for fork in forks {
      var slots: List<Size> = inherited.get(parent) else []
      if own.get(parent) is some(logs) {
        for descriptor, since in logs {
          if since <= fork.noticed.number { slots.push_unique(descriptor) }
        }
      }

      inherited[fork.child] = slots
      pending.push(fork.child)
    }
  }

  inherited
}
