// Prints the history of every slot.
import ./history { History }
import ./stays { Ending, Stay }
import ./verdicts { Policy, Verdict }
import ./wording

fn ending_note(ending: Ending?) -> Text {
  Ending { cause, noticed } = ending else return ""
  match cause {
    :replaced => ""
    :closed => ", closed by sample {noticed.number}"
    :exited => ", exited by sample {noticed.number}"
  }
}

fn line(stay: Stay, verdict: Verdict) -> Text {
  span = "samples {stay.first.number}-{stay.last.number}"
  what = wording.occupant(stay) + ending_note(stay.ending)
  "  {stay.first.time}  {span.pad_end(19)}  {verdict.label.pad_end(10)}  {what}"
}

pub fn print(recorded: History, policy: Policy) {
  for slot in recorded.sorted_slots() {
    stays = recorded.stays_in(slot)
    Console.print(wording.slot(stays[stays.size - 1]))
    for at, judgment in policy.judge(slot, stays) {
      Console.print(line(stays[at], judgment.verdict))
    }
  }
}
