// The lemma behind the claim that a glossary which passes is complete.
part of audit

// A wording that isn't complete has a real finding, even if it's at an earlier entry.
proof fn gaps_are_real(glossary: Glossary) {
  claim every wording: Wording {
    is_complete(glossary.entries, wording) or any finding: Finding { is_real(glossary, finding) }
  }

  prove every wording: Wording {
    every id, entry in glossary.entries {
      (entry.phrases.get(wording) is some(phrase)
          and is_only_match(glossary.entries, id, wording, phrase.key))
        or any finding: Finding { is_real(glossary, finding) }
    }
  } by {
    if entry.phrases.get(wording) is some(phrase) {
      ids = glossary.readings(wording, phrase.key)
      prove if ids.size > 1 {
        is_real(glossary, Finding { entry: ids[0], wording, gap: :ambiguous })
      }
    } else {
      prove is_real(glossary, Finding { entry: id, wording, gap: :missing })
    }
  }
}
