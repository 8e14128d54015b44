// Finds the gaps in a glossary that would stop a lesson from being translated.
part proofs/audit

import ./columns { Wording }
import ./glossary {
  EntryId, Glossary, has_one_reading, has_wording, is_complete, is_first_with_key, matches,
}
import ./messages
import ./problems { Problem }

data Finding { entry: EntryId, wording: Wording, gap: Gap }

// An ambiguous phrase is given by its place among the entry's spellings.
type Gap = missing | ambiguous(at: Size)

// Lists each missing translation, and each phrase that has several readings, in the file's order.
pub fn problems(glossary: Glossary) -> List<Problem> {
  claim any found: List<Finding> {
    is_full_list(glossary, found)
      and result.size == found.size
      and every at in 0..found.size { reports(glossary, result[at], found[at]) }
  }

  // So once a glossary passes, `blocks.read` and `blocks.write` refuse only unknown phrases.
  claim result.is_empty() == every wording: Wording { is_complete(glossary.entries, wording) }

  proof gaps_are_real(glossary)
  findings(glossary).map(finding => problem_for(glossary, finding))
}

// Whether `found` has every real finding and no other, once each, by entry, wording and place.
spec fn is_full_list(glossary: Glossary, found: [Finding]) -> Bool {
  (every finding: Finding { found.has(finding) == is_real(glossary, finding) })
    and is_in_order(found)
}

spec fn is_in_order(found: [Finding]) -> Bool {
  every i in 0..found.size {
    every j in 0..i {
      is_before(found[j], found[i].entry, Int(found[i].wording), place_of(found[i].gap))
    }
  }
}

spec fn is_before(finding: Finding, entry: Int, wording: Int, at: Int) -> Bool {
  if finding.entry != entry { return finding.entry < entry }
  if Int(finding.wording) != wording { return Int(finding.wording) < wording }
  place_of(finding.gap) < at
}

spec fn place_of(gap: Gap) -> Int {
  if gap is :ambiguous(at) { at } else { 0 }
}

// A phrase with two readings counts once, where the first row that has it first spells it.
spec fn is_real(glossary: Glossary, finding: Finding) -> Bool {
  entries = glossary.entries
  id = finding.entry
  wording = finding.wording
  id < entries.size and match finding.gap {
    :missing => not has_wording(entries[id], wording)
    :ambiguous(at) => entries[id].spellings.get(at) is some(spelling)
      and is_first_with_key(entries[id].spellings, at, wording, spelling.phrase.key)
      and not has_one_reading(entries, id, spelling)
      and every earlier in 0..id { not matches(entries, earlier, wording, spelling.phrase.key) }
  }
}

// Whether the problem has the finding's row, and the message for its kind of gap and its wording.
spec fn reports(glossary: Glossary, problem: Problem, finding: Finding) -> Bool {
  entry = glossary.entries.get(finding.entry) else return false
  problem.line == entry.row and match finding.gap {
    :missing => problem.message == messages.missing(glossary, finding.wording, finding.entry)
    :ambiguous(at) => entry.spellings.get(at) is some(spelling)
      and problem.message == messages.ambiguous(glossary, finding.wording, spelling.phrase.words)
  }
}

fn problem_for(glossary: Glossary, finding: Finding) -> Problem {
  claim reports(glossary, result, finding)

  entry = glossary.entries[finding.entry]
  wording = finding.wording
  message = match finding.gap {
    :missing => messages.missing(glossary, wording, finding.entry)
    :ambiguous(at) => messages.ambiguous(glossary, wording, entry.spellings[at].phrase.words)
  }

  Problem { line: entry.row, message }
}

fn findings(glossary: Glossary) -> List<Finding> {
  claim is_full_list(glossary, result)

  var found = List<Finding>()
  for entry in 0..glossary.entries.size {
    for at, wording in Wording.all {
      invariant is_in_order(found)
      invariant every finding: Finding {
        found.has(finding) == (is_before(finding, entry, at, 0) and is_real(glossary, finding))
      }

      found.append(findings_at(glossary, entry, wording))
    }
  }

  found
}

spec fn is_real_at(glossary: Glossary, finding: Finding, entry: Int, wording: Wording) -> Bool {
  finding.entry == entry and finding.wording == wording and is_real(glossary, finding)
}

fn findings_at(glossary: Glossary, entry: EntryId, wording: Wording) -> List<Finding> {
  require entry < glossary.entries.size
  claim is_in_order(result)
  claim every finding: Finding {
    result.has(finding) == is_real_at(glossary, finding, entry, wording)
  }

  if glossary.entries[entry].first_spelling(wording) is none {
    return [Finding { entry, wording, gap: :missing }]
  }

  var found = List<Finding>()
  for at, spelling in glossary.entries[entry].spellings {
    invariant is_in_order(found)
    invariant every finding: Finding {
      found.has(finding)
        == (is_real_at(glossary, finding, entry, wording) and place_of(finding.gap) < at)
    }

    if spelling.column.wording != wording { continue }
    used = glossary.uses_of(wording, spelling.phrase.key) else panic("every spelling is indexed")
    if not used.has_one_reading and used.ids[0] == entry and used.first_at == at {
      found.push(Finding { entry, wording, gap: :ambiguous(at) })
    }
  }

  found
}
