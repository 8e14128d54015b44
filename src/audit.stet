// Finds the gaps in a glossary that would stop a lesson from being translated.
part proofs/audit

import ./columns { Wording }
import ./glossary { EntryId, Glossary, is_complete, is_only_match, matches }
import ./messages
import ./problems { Problem }

data Finding { entry: EntryId, wording: Wording, gap: Gap }
type Gap = missing | ambiguous

// Lists each missing translation, and each phrase that has several readings, in the file's order.
pub fn problems(glossary: Glossary) -> List<Problem> {
  claim any found: List<Finding> {
    is_full_list(glossary, found)
      and result.size == found.size
      and every at in 0..found.size { reports(glossary, result[at], found[at]) }
  }

  // So once a glossary passes, `blocks.read` and `blocks.write` refuse only unknown phrases.
  claim result.is_empty() == every wording: Wording { is_complete(glossary.entries, wording) }

  proof gaps_are_real(glossary)
  findings(glossary).map(finding => problem_for(glossary, finding))
}

// Whether `found` has every real finding and no other, once each, by entry and then by wording.
spec fn is_full_list(glossary: Glossary, found: [Finding]) -> Bool {
  (every finding: Finding { found.has(finding) == is_real(glossary, finding) })
    and is_in_order(found)
}

spec fn is_in_order(found: [Finding]) -> Bool {
  every i in 0..found.size {
    every j in 0..i { is_before(found[j], found[i].entry, Int(found[i].wording)) }
  }
}

spec fn is_before(finding: Finding, entry: Int, wording: Int) -> Bool {
  finding.entry < entry or (finding.entry == entry and Int(finding.wording) < wording)
}

// A phrase that several blocks share counts once, at the first of them.
spec fn is_real(glossary: Glossary, finding: Finding) -> Bool {
  entries = glossary.entries
  id = finding.entry
  wording = finding.wording
  id < entries.size and match (finding.gap, entries[id].phrases.get(wording)) {
    (:missing, none) => true
    (:ambiguous, some(phrase)) => (any later in id + 1..entries.size {
      matches(entries, later, wording, phrase.key)
    }) and every earlier in 0..id { not matches(entries, earlier, wording, phrase.key) }
    else => false
  }
}

// Whether the problem has the finding's row, and the message for its kind of gap and its wording.
spec fn reports(glossary: Glossary, problem: Problem, finding: Finding) -> Bool {
  entry = glossary.entries.get(finding.entry) else return false
  problem.line == entry.row and match (finding.gap, entry.phrases.get(finding.wording)) {
    (:missing, _) => problem.message == messages.missing(glossary, finding.wording, finding.entry)
    (:ambiguous, some(phrase)) =>
      problem.message == messages.ambiguous(glossary, finding.wording, phrase.words)
    else => false
  }
}

fn problem_for(glossary: Glossary, finding: Finding) -> Problem {
  claim reports(glossary, result, finding)

  entry = glossary.entries[finding.entry]
  wording = finding.wording
  message = match finding.gap {
    :missing => messages.missing(glossary, wording, finding.entry)
    :ambiguous => messages.ambiguous(glossary, wording, entry.phrases[wording].words)
  }

  Problem { line: entry.row, message }
}

fn findings(glossary: Glossary) -> List<Finding> {
  claim is_full_list(glossary, result)

  var found = List<Finding>()
  for entry in 0..glossary.entries.size {
    for at, wording in Wording.all {
      invariant is_in_order(found)
      invariant every finding: Finding {
        found.has(finding) == (is_before(finding, entry, at) and is_real(glossary, finding))
      }

      if gap_at(glossary, entry, wording) is some(gap) {
        found.push(Finding { entry, wording, gap })
      }
    }
  }

  found
}

fn gap_at(glossary: Glossary, entry: EntryId, wording: Wording) -> Gap? {
  require entry < glossary.entries.size
  claim every gap: Gap {
    (result == gap) == is_real(glossary, Finding { entry, wording, gap })
  }

  phrase = glossary.entries[entry].phrases.get(wording) else return :missing
  readings = glossary.readings(wording, phrase.key)
  if readings.size > 1 and readings[0] == entry { :ambiguous } else { none }
}
