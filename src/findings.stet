// Goes through a history for its alarms, and for what it can't vouch for.
import ./history { BlindSpot, History }
import ./roles { may_be_unseen_data, role_of, writes_log }
import ./samples { Slot }
import ./stays { Stay }
import ./verdicts { Judgment, Policy }
import ./wording

// `later` is a data file in a message slot. For a suspect, there's no `earlier`.
pub data Finding { earlier: Stay?, later: Stay }

// Each gap says where a finding could have been missed.
pub data Review { findings: List<Finding>, gaps: List<Text>, rotations: Int, reuses: Int }

spec fn finding_at(stays: [Stay], at: Int) -> Finding {
  require 0 <= at < stays.size

  Finding { earlier: if at == 0 { none } else { stays[at - 1] }, later: stays[at] }
}

// A data file is in a slot that carries messages.
spec fn is_exposed(policy: Policy, slot: Slot, stays: [Stay], at: Int) -> Bool {
  require 0 <= at < stays.size

  role_of(policy.places, stays[at]) == :data and policy.carries_messages(slot, stays[..at])
}

// Each file that the slot held while it carried messages is known to be data, or not to be.
spec fn are_roles_known(policy: Policy, slot: Slot, stays: [Stay]) -> Bool {
  every at, stay in stays {
    if policy.carries_messages(slot, stays[..at]) or writes_log(policy.places, stay) {
      is_role_known(policy, stay)
    }
  }
}

spec fn is_role_known(policy: Policy, stay: Stay) -> Bool {
  if stay.occupant.kind is not :file { return true }
  not stay.paths.is_empty()
    and if stay.occupant.file.born is none and role_of(policy.places, stay) == :log {
      every path in stay.paths { roles.role_of_path(policy.places, path) != :data }
    }
}

spec fn may_hide_messages(recorded: History, policy: Policy, spot: BlindSpot) -> Bool {
  descriptor = spot.descriptor else return true
  slot = Slot { process: spot.process, descriptor }
  policy.carries_messages(slot, recorded.stays_in(slot))
}

// If the board has a log, either the operator or a sample has said what slot it uses.
spec fn is_log_slot_known(recorded: History, policy: Policy) -> Bool {
  policy.has_named_slots
    or (every place in policy.places { place.role is :data })
    or any _, stays in recorded.slots {
      any stay in stays {
        stay.occupant.is_writable and role_of(policy.places, stay) == :log
      }
    }
}

spec fn is_watch_whole(recorded: History, policy: Policy) -> Bool {
  recorded.stopped is not none
    and recorded.unmatched.is_empty()
    and is_log_slot_known(recorded, policy)
    and not recorded.slots.is_empty()
    and every spot in recorded.blind_spots { not may_hide_messages(recorded, policy, spot) }
}

spec fn is_survey_whole(recorded: History) -> Bool {
  recorded.unexamined.is_empty() and recorded.stray_links.is_empty()
}

pub spec fn is_fully_seen(recorded: History, policy: Policy) -> Bool {
  is_watch_whole(recorded, policy)
    and is_survey_whole(recorded)
    and every slot, stays in recorded.slots { are_roles_known(policy, slot, stays) }
}

pub spec fn has_exposed_data(recorded: History, policy: Policy) -> Bool {
  any slot, stays in recorded.slots {
    any at in 0..stays.size { is_exposed(policy, slot, stays, at) }
  }
}

// A clean report never rests on an inode alone to explain a data path in a message slot.
pub proof fn a_data_path_is_never_passed_over(
  recorded: History,
  policy: Policy,
  slot: Slot,
  at: Size,
  path: Text,
) {
  require at < recorded.stays_in(slot).size
  require recorded.stays_in(slot)[at].occupant.kind is :file
  require recorded.stays_in(slot)[at].occupant.file.born is none
  require recorded.stays_in(slot)[at].paths.has(path)
  require roles.role_of_path(policy.places, path) == :data
  require policy.carries_messages(slot, recorded.stays_in(slot)[..at + 1])
  claim has_exposed_data(recorded, policy) or not is_fully_seen(recorded, policy)
}

// A file that was sampled in a message slot, and that a survey found among the data, is a finding
// unless one of its sampled paths was a declared log's.
pub proof fn a_moved_file_is_never_passed_over(
  sampled: History,
  survey: history.Survey,
  recorded: History,
  policy: Policy,
  slot: Slot,
  at: Size,
) {
  require recorded.combines(sampled, survey) and at < sampled.stays_in(slot).size

  spec stay = sampled.stays_in(slot)[at]

  require stay.occupant.kind is :file and stay.occupant.file.born is not none
  require survey.moved.get(stay.occupant.file) is some(now)
    and roles.role_of_path(policy.places, now) == :data
  require every path in stay.paths { roles.role_of_path(policy.places, path) != :log }
  require policy.carries_messages(slot, sampled.stays_in(slot)[..at])

  claim has_exposed_data(recorded, policy)

  spec had = sampled.stays_in(slot)
  spec stays = recorded.stays_in(slot)
  prove stays.size == had.size
  prove every past in 0..=at { history.has_gained(stays[past], had[past], survey.moved) }
  prove every past in 0..=at {
    if role_of(policy.places, had[past]) == :log { role_of(policy.places, stays[past]) == :log }
  }

  if survey.moved.get(stay.occupant.file) is some(path) {
    roles.a_last_path_decides_last(policy.places, stay, stays[at], path)
  }

  prove policy.carries_messages(slot, stays[..at])
}

spec fn has_all(findings: [Finding], policy: Policy, slot: Slot, stays: [Stay]) -> Bool {
  every at in 0..stays.size {
    if is_exposed(policy, slot, stays, at) { findings.has(finding_at(stays, at)) }
  }
}

spec fn is_genuine(recorded: History, policy: Policy, finding: Finding) -> Bool {
  slot = finding.later.slot
  stays = recorded.stays_in(slot)
  any at in 0..stays.size {
    is_exposed(policy, slot, stays, at) and finding == finding_at(stays, at)
  }
}

fn findings_in(stays: [Stay], judgments: [Judgment]) -> List<Finding> {
  require judgments.size == stays.size

  // Every alarm is a finding, paired with the stay just before it, and there are no others.
  claim every at in 0..stays.size {
    if judgments[at].verdict.is_alarm { result.has(finding_at(stays, at)) }
  }

  claim every finding in result {
    any at in 0..stays.size {
      judgments[at].verdict.is_alarm and finding == finding_at(stays, at)
    }
  }

  claim result.size == judgments.count(judgment => judgment.verdict.is_alarm)

  var findings = List<Finding>()
  for at, judgment in judgments {
    if judgment.verdict.is_alarm {
      findings.push(Finding { earlier: stays.get(at - 1), later: stays[at] })
    }
  }

  findings
}

fn unknown_role(stay: Stay) -> Text {
  (slot, since) = (wording.slot(stay), wording.sample(stay.first))
  if stay.paths.is_empty() { return "{slot} held a file with no path, from {since}" }
  "whether the log in {slot} was moved, or a data file got its inode: "
    + "{wording.occupant(stay)}, from {since}"
}

fn unknown_roles(policy: Policy, stays: [Stay], judgments: [Judgment]) -> List<Text> {
  require judgments.size == stays.size
  claim result.is_empty() == every at, stay in stays {
    if judgments[at].is_message_slot or writes_log(policy.places, stay) {
      is_role_known(policy, stay)
    }
  }

  var gaps = List<Text>()
  for at, stay in stays {
    carries_messages = judgments[at].is_message_slot or writes_log(policy.places, stay)
    if carries_messages and may_be_unseen_data(policy.places, stay) {
      gaps.push(unknown_role(stay))
    }
  }

  gaps
}

// A log that was renamed or removed before the watch looks like any other file.
fn may_have_missed_log(recorded: History, policy: Policy) -> Bool {
  claim result == not is_log_slot_known(recorded, policy)

  not policy.has_named_slots
    and policy.places.any(place => place.role is :log)
    and not recorded.slots.any((_, stays) => stays.any(stay => writes_log(policy.places, stay)))
}

fn gaps_in_survey(recorded: History) -> List<Text> {
  claim result.is_empty() == is_survey_whole(recorded)

  var gaps = List<Text>()
  for path, reason in recorded.unexamined { gaps.push(wording.unexamined(path, reason)) }
  for link in recorded.stray_links {
    gaps.push("{wording.name(link)} is a link to a folder that no --data or --log covers")
  }

  gaps
}

fn gaps_in_watch(recorded: History, policy: Policy) -> List<Text> {
  claim result.is_empty() == is_watch_whole(recorded, policy)

  var gaps = List<Text>()
  if recorded.stopped is not none {
    gaps = recorded.unmatched.map(given => "no process was named {wording.name(given.name)}")
  }

  if may_have_missed_log(recorded, policy) {
    gaps.push("no sample has a --log open for writing; name its descriptor with --slot")
  }

  if recorded.slots.is_empty() { gaps.push("no sample has any of the board's descriptors") }
  if recorded.stopped is none { gaps.push("the watch is still running, or was cut short") }

  for spot in recorded.blind_spots {
    var what = "the descriptors"
    if spot.descriptor is some(descriptor) {
      slot = Slot { process: spot.process, descriptor }
      if not policy.ever_carries_messages(slot, recorded.stays_in(slot)) { continue }
      what = "descriptor {descriptor}"
    }

    process = wording.process(spot.process, spot.program)
    gaps.push("{what} of {process} couldn't be read, first in {wording.sample(spot.stamp)}")
  }

  gaps
}

pub fn review(recorded: History, policy: Policy) -> Review {
  // Every data file in a message slot, anywhere in the history, is a finding, and nothing else is.
  claim every slot, stays in recorded.slots { has_all(result.findings, policy, slot, stays) }
  claim every finding in result.findings { is_genuine(recorded, policy, finding) }

  // The old occupant was in the same slot, was seen to be gone, and was last seen before the new.
  claim every finding in result.findings {
    if finding.earlier is some(earlier) {
      earlier.slot == finding.later.slot
        and earlier.ending is not none
        and earlier.last.number < finding.later.first.number
    }
  }

  claim result.gaps.is_empty() == is_fully_seen(recorded, policy)

  var findings = List<Finding>(), rotations = 0, reuses = 0
  var gaps = gaps_in_watch(recorded, policy) + gaps_in_survey(recorded)
  slots = recorded.sorted_slots()
  for done, slot in slots {
    invariant every past in slots[..done] {
      has_all(findings, policy, past, recorded.stays_in(past))
    }

    invariant every finding in findings { is_genuine(recorded, policy, finding) }
    invariant gaps.is_empty()
      == (is_watch_whole(recorded, policy)
        and is_survey_whole(recorded)
        and every past in slots[..done] { are_roles_known(policy, past, recorded.stays_in(past)) })

    stays = recorded.stays_in(slot)
    judgments = policy.judge(slot, stays)
    prove every at in 0..stays.size {
      judgments[at].verdict.is_alarm == is_exposed(policy, slot, stays, at)
    } by {
      verdicts.alarms_are_exact(policy, slot, stays, at)
    }

    prove history.are_in_order(slot, stays)

    found = findings_in(stays, judgments)
    prove has_all(found, policy, slot, stays)
    prove every finding in found { is_genuine(recorded, policy, finding) }
    findings.append(found)
    unknown = unknown_roles(policy, stays, judgments)
    prove unknown.is_empty() == are_roles_known(policy, slot, stays)
    gaps.append(unknown)
    rotations += judgments.count(judgment => judgment.verdict is :rotation)
    reuses += judgments.count(judgment => judgment.verdict is :reuse)
  }

  findings.sort_by_int(finding => finding.later.first.number)
  Review { findings, gaps, rotations, reuses }
}
