// Prints the findings, and says how the board fared.
import ./affected
import ./findings { Finding, Review }
import ./history { History }
import ./search { KnownTexts }
import ./verdicts { Policy, Verdict }
import ./wording

pub table Outcome | exit_code: u8 {
  clean           | 0
  alarming        | 1
  incomplete      | 3
}

// An alarm outweighs what wasn't seen.
pub table worse(one: Outcome, other: Outcome) -> Outcome {
  :alarming | _         => :alarming
  _         | :alarming => :alarming
  :clean    | :clean    => :clean
  _         | _         => :incomplete
}

fn print_finding(finding: Finding) {
  later = finding.later
  if finding.earlier is some(earlier) {
    Console.print("{Verdict.dangerous.label}: a data file took {wording.slot(later)}")
    Console.print("  old: {wording.occupant(earlier)}, last in {wording.sample(earlier.last)}")
  } else {
    Console.print("{Verdict.suspect.label}: a data file is in {wording.slot(later)}")
    Console.print("  old: in no sample")
  }

  Console.print("  new: {wording.occupant(later)}, first in {wording.sample(later.first)}")
}

pub fn print_gap(gap: Str) { Console.print("Not seen: {gap}") }

fn summary(review: Review) -> Text {
  suspects = review.findings.count(finding => finding.earlier is none)
  counts = [
    (review.findings.size - suspects).with_noun("dangerous change", "dangerous changes"),
    suspects.with_noun("suspect", "suspects"),
    review.rotations.with_noun("rotation", "rotations"),
    review.reuses.with_noun("ordinary reuse", "ordinary reuses"),
  ]

  counts.join(", ")
}

fn outcome(review: Review) -> Outcome {
  if not review.findings.is_empty() { return :alarming }
  if review.gaps.is_empty() { :clean } else { :incomplete }
}

// The exit code that README.md promises.
pub spec fn due_exit_code(recorded: History, policy: Policy) -> Int {
  if findings.has_exposed_data(recorded, policy) { return 1 }
  if findings.is_fully_seen(recorded, policy) { 0 } else { 3 }
}

pub spec fn worse_code(one: Int, other: Int) -> Int {
  if one == 1 or other == 1 { 1 } else if one == 3 or other == 3 { 3 } else { 0 }
}

// `searched` has the paths whose known text has been shown under the findings.
pub data Printed { outcome: Outcome, searched: List<Text> }

pub fn print(recorded: History, policy: Policy, texts: read KnownTexts?) -> Printed {
  claim result.outcome.exit_code == due_exit_code(recorded, policy)

  // No finding or gap is left unprinted.
  claim every finding in findings.review(recorded, policy).findings {
    print_finding(finding) called
  }

  claim every gap in findings.review(recorded, policy).gaps { print_gap(gap) called }

  review = findings.review(recorded, policy)
  for finding in review.findings { print_finding(finding) }
  for gap in review.gaps { print_gap(gap) }
  searched = if texts is some(known) { affected.search_files(review.findings, known) } else { [] }
  Console.print(summary(review))
  Printed { outcome: outcome(review), searched }
}
