// The lemma behind the claim that adding an entry keeps the index right.
part of glossary

// Whether `now` is `before`, with any uses of the key in the first `count` spellings of entry `id`.
spec fn adds_uses(
  now: Uses?,
  before: Uses?,
  id: EntryId,
  spellings: [Spelling],
  count: Int,
  wording: Wording,
  key: Key,
) -> Bool {
  if count > spellings.size { return false }
  if every at in 0..count { not has_key(spellings[at], wording, key) } { return now == before }

  used = now else return false
  if before is some(earlier) {
    return used.ids == earlier.ids + [id]
      and used.first_at == earlier.first_at
      and not used.has_one_reading
  }

  used.ids == [id]
    and is_first_with_key(spellings, used.first_at, wording, key)
    and used.has_one_reading == every at in 0..count {
      if has_key(spellings[at], wording, key) {
        spellings[at].phrase.slots == spellings[used.first_at].phrase.slots
      }
    }
}

proof fn stays_indexed(
  now: Uses?,
  before: Uses?,
  entries: List<Entry>,
  added: Entry,
  wording: Wording,
  key: Key,
) {
  require are_uses_of(before, entries, wording, key)
  require adds_uses(now, before, entries.size, added.spellings, added.spellings.size, wording, key)
  claim are_uses_of(now, entries + [added], wording, key)
}
