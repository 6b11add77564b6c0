// The cases that a student has saved.
import json { Json }
import ./dispute { Dispute }

pub data SavedCase { title: Text, dispute: Dispute }
pub SavedCase is Json

// The newest is first. Two cases may share a title, so saving one never replaces another.
pub type Shelf { pub readonly cases: List<SavedCase> }
pub Shelf is Json

// The browser keeps the shelf as JSON, from which every case is read back as it was.
pub proof fn a_shelf_reads_back(shelf: Shelf) {
  claim json.try_decode<Shelf>(json.encode(shelf)) == shelf
}

pub fn Shelf.new() -> Shelf { Shelf { cases: [] } }

// Saving the very same case again changes nothing.
pub fn Shelf.add(edit self, case: SavedCase) {
  claim @cases == if old @cases.has(case) { old @cases } else { [case] + old @cases }

  if not @cases.has(case) { @cases.insert(0, case) }
}

pub fn Shelf.remove(edit self, case: SavedCase) {
  claim @cases == (old @cases).filter(other => other != case)

  @cases.retain(other => other != case)
}

// This shelf, with those of `newer`'s cases that it lacks put first.
pub fn Shelf.joined(self, newer: Shelf) -> Shelf {
  claim every case: SavedCase {
    result.cases.has(case) == (@cases.has(case) or newer.cases.has(case))
  }

  claim if newer.cases.is_empty() { result == self }

  Shelf { cases: newer.cases.filter(case => not @cases.has(case)) + @cases }
}
