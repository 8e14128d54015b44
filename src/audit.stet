// Finds the gaps in a glossary that would stop a lesson from being translated.
import ./glossary { EntryId, Glossary, Wording, matches }
import ./messages
import ./problems { Problem }

data Finding { entry: EntryId, wording: Wording, gap: Gap }
type Gap = missing | ambiguous

// Lists each missing translation, and each phrase that has several readings, in the file's order.
pub fn problems(glossary: Glossary) -> List<Problem> {
  findings(glossary).map(finding => {
    entry = glossary.entries[finding.entry]
    wording = finding.wording
    message = match finding.gap {
      :missing => messages.missing(glossary, wording, finding.entry)
      :ambiguous => messages.ambiguous(glossary, wording, entry.phrases[wording].words)
    }

    Problem { line: entry.line, message }
  })
}

// A phrase that several blocks share counts once, at the first of them.
spec fn is_real(glossary: Glossary, finding: Finding) -> Bool {
  entries = glossary.entries
  id = finding.entry
  wording = finding.wording
  id < entries.size and match (finding.gap, entries[id].phrases.get(wording)) {
    (:missing, none) => true
    (:ambiguous, some(phrase)) => (any later in id + 1..entries.size {
      matches(entries, later, wording, phrase.key)
    }) and every earlier in 0..id { not matches(entries, earlier, wording, phrase.key) }
    else => false
  }
}

fn findings(glossary: Glossary) -> List<Finding> {
  claim every finding: Finding { result.has(finding) == is_real(glossary, finding) }

  var found = List<Finding>()
  for entry in 0..glossary.entries.size {
    for at, wording in Wording.all {
      invariant every finding: Finding {
        is_done = finding.entry < entry or (finding.entry == entry and Int(finding.wording) < at)
        found.has(finding) == (is_done and is_real(glossary, finding))
      }

      if gap_at(glossary, entry, wording) is some(gap) {
        found.push(Finding { entry, wording, gap })
      }
    }
  }

  found
}

fn gap_at(glossary: Glossary, entry: EntryId, wording: Wording) -> Gap? {
  require entry < glossary.entries.size
  claim every gap: Gap {
    (result == gap) == is_real(glossary, Finding { entry, wording, gap })
  }

  phrase = glossary.entries[entry].phrases.get(wording) else return :missing
  readings = glossary.readings(wording, phrase.key)
  if readings.size > 1 and readings[0] == entry { :ambiguous } else { none }
}
