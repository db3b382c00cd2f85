// What one look at the board's processes shows.
import ./identity { FileId }

// Samples are ordered by their numbers. The time is for people, and can step backward.
pub data Stamp { number: Size, time: Moment }

// Linux reuses a pid, so a process is also known by when it started, in ticks since boot.
pub data ProcessId { pid: Size, started: Size }

pub data Slot { process: ProcessId, descriptor: Size }

pub type Kind = file | folder | pipe | socket | device | other

// What a descriptor is open on. Its path is no part of it, since a rename changes no descriptor.
pub data Occupant { kind: Kind, file: FileId, is_writable: Bool }

// There's no path for a pipe, a socket or a file that has been removed.
pub type Reading = holds(occupant: Occupant, path: Text?) | closed | exited | unreadable

// `parent` is a pid. `descriptors` is none if they couldn't be listed.
pub data ProcessSample { name: Text, parent: Size, descriptors: Map<Size, Reading>? }

pub data Sample { stamp: Stamp, processes: Map<ProcessId, ProcessSample> }

pub fn Sample.reading(self, slot: Slot) -> Reading {
  claim if @processes.get(slot.process) is some(seen) and seen.descriptors is none {
    result is :unreadable
  }

  // Each reading that was taken is given as it is, and no other slot has an occupant.
  spec taken = @processes.get(slot.process)?.descriptors?.get(slot.descriptor)
  claim if taken is some(reading) { result == reading } else { result is not :holds(_, _) }
  claim if result is :unreadable and taken is none {
    @processes.get(slot.process) is some(seen) and seen.descriptors is none
  }

  process = @processes.get(slot.process) else return :exited
  descriptors = process.descriptors else return :unreadable
  descriptors.get(slot.descriptor) else :closed
}

pub spec fn Sample.shows(self, slot: Slot, occupant: Occupant) -> Bool {
  @reading(slot) is :holds(seen, _) and seen == occupant
}

// The slot could be read, and this occupant wasn't in it.
pub spec fn Sample.rules_out(self, slot: Slot, occupant: Occupant) -> Bool {
  @reading(slot) is not :unreadable and not @shows(slot, occupant)
}
