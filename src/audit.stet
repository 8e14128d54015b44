// Finds the gaps in a glossary that would stop a lesson from being translated.
import ./glossary { EntryId, Glossary, Wording }
import ./messages
import ./problems { Problem }

data Finding { entry: EntryId, wording: Wording, gap: Gap }
type Gap = missing | ambiguous

// Lists each missing translation, and each phrase that has several readings, in the file's order.
pub fn problems(glossary: Glossary) -> List<Problem> {
  findings(glossary).map(finding => {
    entry = glossary.entries[finding.entry]
    wording = finding.wording
    message = match finding.gap {
      :missing => messages.missing(glossary, wording, finding.entry)
      :ambiguous => messages.ambiguous(glossary, wording, entry.phrases[wording].words)
    }

    Problem { line: entry.line, message }
  })
}

fn findings(glossary: Glossary) -> List<Finding> {
  var found = List<Finding>()
  for entry in 0..glossary.entries.size {
    for wording in Wording.all {
      if gap_at(glossary, entry, wording) is some(gap) {
        found.push(Finding { entry, wording, gap })
      }
    }
  }

  found
}

// A phrase that several blocks share is found once, at the first of them.
fn gap_at(glossary: Glossary, entry: EntryId, wording: Wording) -> Gap? {
  phrase = glossary.entries[entry].phrases.get(wording) else return :missing
  readings = glossary.readings(wording, phrase.key)
  if readings.size > 1 and readings[0] == entry { :ambiguous } else { none }
}
