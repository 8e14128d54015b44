// The lemma behind the claim that a glossary which passes is complete.
part of audit

// A wording that isn't complete has a real finding, even if it's at an earlier entry.
proof fn gaps_are_real(glossary: Glossary) {
  claim every wording: Wording {
    is_complete(glossary.entries, wording) or any finding: Finding { is_real(glossary, finding) }
  }

  prove every wording: Wording {
    every id, entry in glossary.entries {
      has_wording(entry, wording)
        or is_real(glossary, Finding { entry: id, wording, gap: :missing })
    }
  }

  prove every id, entry in glossary.entries {
    every spelling in entry.spellings {
      has_one_reading(glossary.entries, id, spelling)
        or any finding: Finding { is_real(glossary, finding) }
    }
  } by {
    wording = spelling.column.wording
    if glossary.uses_of(wording, spelling.phrase.key) is some(used) and not used.has_one_reading {
      prove is_real(glossary, Finding {
        entry: used.ids[0],
        wording,
        gap: :ambiguous(used.first_at),
      })
    }
  }
}
