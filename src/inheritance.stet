// Works out the message slots that each forked child starts with.
import ./history { Fork, History }
import ./roles { Place, writes_log }
import ./samples { ProcessId, Slot }

// Each child's descriptors.
pub type Inherited = Map<ProcessId, List<Size>>

spec fn first_log_sample(recorded: History, places: [Place], slot: Slot) -> Size? {
  recorded.stays_in(slot).first_where(stay => writes_log(places, stay))?.first.number
}

// Gives the sample in which each of a process's descriptors first had a log open for writing.
fn log_slots(recorded: History, places: [Place]) -> Map<ProcessId, Map<Size, Size>> {
  claim every slot: Slot {
    result.get(slot.process)?.get(slot.descriptor) == first_log_sample(recorded, places, slot)
  }

  var found = Map<ProcessId, Map<Size, Size>>()
  for slot, stays in recorded.slots {
    invariant every other: Slot {
      found.get(other.process)?.get(other.descriptor)
        == if _rest.has(other) { none } else { first_log_sample(recorded, places, other) }
    }

    prove stays == recorded.stays_in(slot)
    earliest = stays.first_where(stay => writes_log(places, stay)) else continue
    found.get_or_insert(slot.process, Map())[slot.descriptor] = earliest.first.number
  }

  found
}

spec fn inherits(inherited: Inherited, process: ProcessId, descriptor: Size) -> Bool {
  inherited.get(process) is some(slots) and slots.has(descriptor)
}

// The parent had a log open for writing there, by the child's first sample.
spec fn has_logged(recorded: History, places: [Place], fork: Fork, descriptor: Size) -> Bool {
  any stay in recorded.stays_in(Slot { process: fork.parent, descriptor }) {
    writes_log(places, stay) and stay.first.number <= fork.noticed.number
  }
}

// Each child that's listed has its parent's inherited slots and its parent's own, and no others.
spec fn are_passed_on(inherited: Inherited, recorded: History, places: [Place]) -> Bool {
  every child, slots in inherited {
    recorded.forks.get(child) is some(fork)
      and is_reached(inherited, recorded, fork.parent)
      and every descriptor: Size {
        slots.has(descriptor)
          == (inherits(inherited, fork.parent, descriptor)
            or has_logged(recorded, places, fork, descriptor))
      }
  }
}

// It's listed, or else it's the first of its family.
spec fn is_reached(inherited: Inherited, recorded: History, process: ProcessId) -> Bool {
  inherited.has(process) or not recorded.forks.has(process)
}

// The slots are passed on rightly, and no generation is left out.
pub spec fn are_exact(inherited: Inherited, recorded: History, places: [Place]) -> Bool {
  are_passed_on(inherited, recorded, places) and every child, fork in recorded.forks {
    if is_reached(inherited, recorded, fork.parent) { inherited.has(child) }
  }
}

fn slots_at(fork: Fork, inherited: Inherited, own: Map<ProcessId, Map<Size, Size>>) -> List<Size> {
  claim every descriptor: Size {
    result.has(descriptor)
      == (inherits(inherited, fork.parent, descriptor)
        or (own.get(fork.parent)?.get(descriptor) is some(since) and since <= fork.noticed.number))
  }

  var slots: List<Size> = inherited.get(fork.parent) else []
  if own.get(fork.parent) is some(logs) {
    for descriptor, since in logs {
      if since <= fork.noticed.number { slots.push_unique(descriptor) }
    }
  }

  slots
}

// One sample can find several generations in any order, so this goes down from the ancestors.
pub fn inherited_slots(recorded: History, places: [Place]) -> Inherited {
  claim are_exact(result, recorded, places)

  own = log_slots(recorded, places)
  forks_by_parent = recorded.forks.values().group_by(fork => fork.parent)
  prove every parent, forks in forks_by_parent {
    every fork in forks {
      fork.parent == parent and recorded.forks.get(fork.child) == fork
    }
  }

  prove every _, fork in recorded.forks {
    forks_by_parent.get(fork.parent) is some(forks) and forks.has(fork)
  }

  var inherited: Inherited = Map()
  var pending = forks_by_parent.keys().filter(parent => not recorded.forks.has(parent))
  while pending.pop() is some(parent) {
    invariant are_passed_on(inherited, recorded, places)
    invariant every waiting in pending { is_reached(inherited, recorded, waiting) }
    invariant every child, other in recorded.forks {
      if is_reached(inherited, recorded, other.parent) {
        inherited.has(child) or pending.has(other.parent)
      }
    }

    forks = forks_by_parent.get(parent) else continue
    for done, fork in forks {
      invariant are_passed_on(inherited, recorded, places)
        and is_reached(inherited, recorded, parent)
      invariant every waiting in pending { is_reached(inherited, recorded, waiting) }
      invariant every past in forks[..done] { inherited.has(past.child) }
      invariant every child, other in recorded.forks {
        if is_reached(inherited, recorded, other.parent) {
          inherited.has(child) or pending.has(other.parent) or other.parent == parent
        }
      }

      slots = slots_at(fork, inherited, own)
      prove every descriptor: Size {
        slots.has(descriptor)
          == (inherits(inherited, parent, descriptor)
            or has_logged(recorded, places, fork, descriptor))
      } by {
        the_first_log_decides(recorded, places, fork, descriptor)
      }

      inherited[fork.child] = slots
      pending.push(fork.child)
    }
  }

  inherited
}

proof fn the_first_log_decides(recorded: History, places: [Place], fork: Fork, descriptor: Size) {
  spec slot = Slot { process: fork.parent, descriptor }
  claim has_logged(recorded, places, fork, descriptor)
    == (first_log_sample(recorded, places, slot) is some(since) and since <= fork.noticed.number)
}
