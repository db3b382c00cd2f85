// Decides what each change of occupant means.
import ./history { History }
import ./inheritance { Inherited }
import ./roles { Place, role_of, writes_log }
import ./rotations { Writes, replaces_log }
import ./samples { Slot }
import ./stays { Stay }

// `message_slots` are the descriptors that every process uses for messages from its start, and
// `inherited` has the others that each forked child starts with.
pub data Policy {
  places: List<Place>,
  message_slots: List<Size>,
  has_named_slots: Bool,  // the operator gave a --slot, even if it's 1 or 2
  inherited: Inherited,
  writes: Writes,
}

pub fn Policy.new(recorded: History, places: [Place], named_slots: [Size]) -> Policy {
  claim result.places == places and result.message_slots == named_slots + [1, 2]
  claim result.has_named_slots == not named_slots.is_empty()
  claim result.fits(recorded)

  Policy {
    places,
    message_slots: named_slots + [1, 2],
    has_named_slots: not named_slots.is_empty(),
    inherited: inheritance.inherited_slots(recorded, places),
    writes: Writes.new(recorded, places),
  }
}

// Its inherited slots and its fresh logs are those of this history.
pub spec fn Policy.fits(self, recorded: History) -> Bool {
  inheritance.are_exact(@inherited, recorded, @places) and every _, stays in recorded.slots {
    every stay in stays {
      @writes.is_rotation(@places, stay) == replaces_log(recorded, @places, stay)
    }
  }
}

// A `suspect` is as harmful as a `dangerous` change, but no sample has the occupant before it.
pub table Verdict | label: Str   | is_alarm: Bool {
  first_seen      | "first seen" | false
  rotation        | "rotation"   | false
  reuse           | "reuse"      | false
  dangerous       | "DANGEROUS"  | true
  suspect         | "SUSPECT"    | true
}

// `is_message_slot` says whether the slot was used for messages when the stay began.
pub data Judgment { verdict: Verdict, is_message_slot: Bool }

fn Policy.is_data(self, stay: Stay) -> Bool { role_of(@places, stay) == :data }

pub fn Policy.starts_with_messages(self, slot: Slot) -> Bool {
  @message_slots.has(slot.descriptor)
    or (@inherited.get(slot.process) is some(slots) and slots.has(slot.descriptor))
}

pub fn Policy.ever_carries_messages(self, slot: Slot, stays: [Stay]) -> Bool {
  @starts_with_messages(slot) or stays.any(stay => writes_log(@places, stay))
}

// A file that messages go to is a log, even if nobody has declared it one.
fn Policy.is_log(self, stay: Stay, is_message_slot: Bool) -> Bool {
  role = role_of(@places, stay) else return is_message_slot and stay.occupant.kind is :file
  role is :log
}

// Any of the old file's paths counts, since a sample may have seen it after it was moved aside.
// But a path that either file got once it had left the slot doesn't.
fn is_fresh_file_at_same_path(earlier: Stay, later: Stay) -> Bool {
  later.occupant.kind is :file
    and later.occupant.file != earlier.occupant.file
    and later.paths_by_its_end().any(path => earlier.paths_by_its_end().has(path))
}

fn Policy.verdict(self, stays: [Stay], at: Size, is_message_slot: Bool) -> Verdict {
  require at < stays.size

  if @writes.is_rotation(@places, stays[at]) { return :rotation }

  is_exposed = is_message_slot and @is_data(stays[at])
  if at == 0 {
    return if is_exposed { :suspect } else { :first_seen }
  }

  if is_exposed { return :dangerous }

  earlier = stays[at - 1]
  if @is_log(earlier, is_message_slot) and is_fresh_file_at_same_path(earlier, stays[at]) {
    return :rotation
  }

  :reuse
}

// Judges each of one slot's stays, which are in the order that they happened.
pub fn Policy.judge(self, slot: Slot, stays: [Stay]) -> List<Judgment> {
  claim result.size == stays.size
  claim every at in 0..stays.size {
    result[at].verdict == @verdict(stays, at, @carries_messages(slot, stays[..at]))
  }

  claim every at in 0..stays.size {
    result[at].is_message_slot == @carries_messages(slot, stays[..at])
  }

  var judgments = List<Judgment>(), is_message_slot = @starts_with_messages(slot)
  for at, stay in stays {
    invariant is_message_slot == @carries_messages(slot, stays[..at])

    judgments.push(Judgment { verdict: @verdict(stays, at, is_message_slot), is_message_slot })
    if writes_log(@places, stay) { is_message_slot = true }
  }

  judgments
}

pub spec fn Policy.carries_messages(self, slot: Slot, earlier: [Stay]) -> Bool {
  @message_slots.has(slot.descriptor)
    or (@inherited.get(slot.process) is some(slots) and slots.has(slot.descriptor))
    or earlier.any(stay => stay.occupant.is_writable and role_of(@places, stay) == :log)
}

// Every data file in a message slot raises an alarm, and nothing else does.
pub proof fn alarms_are_exact(policy: Policy, slot: Slot, stays: [Stay], at: Size) {
  require at < stays.size
  claim policy.judge(slot, stays)[at].verdict.is_alarm
    == (role_of(policy.places, stays[at]) == :data and policy.carries_messages(slot, stays[..at]))
}

// A log, declared or just in a message slot, is followed by another file at one of its paths.
spec fn Policy.rotates_in_slot(self, slot: Slot, stays: [Stay], at: Int) -> Bool {
  if not 0 < at < stays.size { return false }
  (earlier, later) = (stays[at - 1], stays[at])
  carries_messages = @carries_messages(slot, stays[..at])
  was_log = match role_of(@places, earlier) {
    some(role) => role is :log
    none => carries_messages
  }

  was_log
    and earlier.occupant.kind is :file
    and later.occupant.kind is :file
    and earlier.occupant.file != later.occupant.file
    and (any path in later.paths_by_its_end() { earlier.paths_by_its_end().has(path) })
    and not (carries_messages and role_of(@places, later) == :data)
}

// A log that's replaced by a fresh file at its path is rotation, and nothing else is. If the log is
// declared, the fresh one may land in any slot.
pub proof fn rotations_are_exact(recorded: History, policy: Policy, slot: Slot, at: Size) {
  require policy.fits(recorded) and at < recorded.stays_in(slot).size

  spec stays = recorded.stays_in(slot)
  claim (policy.judge(slot, stays)[at].verdict is :rotation)
    == (policy.rotates_in_slot(slot, stays, at) or replaces_log(recorded, policy.places, stays[at]))
}
