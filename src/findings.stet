// Goes through a history for its alarms, and for what it can't vouch for.
import ./history { History }
import ./samples { Slot }
import ./stays { Stay }
import ./verdicts { Judgment, Policy }
import ./wording

// `later` is a data file in a message slot. For a suspect, there's no `earlier`.
pub data Finding { earlier: Stay?, later: Stay }

// Each gap says where a finding could have been missed.
pub data Review { findings: List<Finding>, gaps: List<Text>, rotations: Int, reuses: Int }

fn findings_in(stays: [Stay], judgments: [Judgment]) -> List<Finding> {
  require judgments.size == stays.size

  // Every alarm is a finding, paired with the stay just before it, and there are no others.
  claim every at in 0..stays.size {
    if judgments[at].verdict.is_alarm {
      result.has(Finding { earlier: if at == 0 { none } else { stays[at - 1] }, later: stays[at] })
    }
  }

  claim result.size == judgments.count(judgment => judgment.verdict.is_alarm)

  var findings = List<Finding>()
  for at, judgment in judgments {
    if judgment.verdict.is_alarm {
      findings.push(Finding { earlier: stays.get(at - 1), later: stays[at] })
    }
  }

  findings
}

// A file with no path has no role, so it may be data for all that we know.
fn unnamed_files(stays: [Stay], judgments: [Judgment]) -> List<Text> {
  var gaps = List<Text>()
  for at, stay in stays {
    if judgments[at].is_message_slot and stay.occupant.kind is :file and stay.paths.is_empty() {
      gaps.push("{wording.slot(stay)} held a file with no path, from {wording.sample(stay.first)}")
    }
  }

  gaps
}

fn gaps_in_watch(recorded: History, policy: Policy) -> List<Text> {
  var gaps = List<Text>()
  if recorded.slots.is_empty() { gaps.push("no sample has any of the board's descriptors") }
  if recorded.stopped is none { gaps.push("the watch is still running, or was cut short") }

  for spot in recorded.blind_spots {
    var what = "the descriptors"
    if spot.descriptor is some(descriptor) {
      slot = Slot { process: spot.process, descriptor }
      if not policy.ever_carries_messages(slot, recorded.stays_in(slot)) { continue }
      what = "descriptor {descriptor}"
    }

    process = wording.process(spot.process, spot.program)
    gaps.push("{what} of {process} couldn't be read, first in {wording.sample(spot.stamp)}")
  }

  gaps
}

pub fn review(recorded: History, policy: Policy) -> Review {
  var findings = List<Finding>(), gaps = gaps_in_watch(recorded, policy), rotations = 0, reuses = 0
  for slot in recorded.sorted_slots() {
    stays = recorded.stays_in(slot)
    judgments = policy.judge(slot, stays)
    findings.append(findings_in(stays, judgments))
    gaps.append(unnamed_files(stays, judgments))
    rotations += judgments.count(judgment => judgment.verdict is :rotation)
    reuses += judgments.count(judgment => judgment.verdict is :reuse)
  }

  findings.sort_by_int(finding => finding.later.first.number)
  Review { findings, gaps, rotations, reuses }
}
