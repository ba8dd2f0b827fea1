// What an accountant had in front of them when they made a decision about a whole file.
import ./brief
import ./history { Entry }

// An entry is never edited, so its number stands for it. Notes are left out, since they decide
// nothing.
pub data Review { owner_id: Text, numbers: List<Int> }

pub fn Review.new(owner_id: Str, entries: [Entry]) -> Review {
  claim result.owner_id == owner_id and result.numbers == brief.numbers_that_count(entries)

  var numbers = List<Int>()
  for number, entry in entries {
    if entry.stands() and entry.event is not :note(_) { numbers.push(number) }
  }

  Review { owner_id, numbers }
}

pub spec fn Review.has_every_complaint(self, entries: [Entry]) -> Bool {
  every number in 0..entries.size {
    if brief.is_complaint(entries, number) { @numbers.has(number) }
  }
}

pub fn Review.misses_a_complaint(self, entries: [Entry]) -> Bool {
  claim result == not @has_every_complaint(entries)

  any number in 0..entries.size {
    entries[number].stands() and entries[number].event is :complaint(_) and not @numbers.has(number)
  }
}
