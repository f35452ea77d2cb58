// What the tests of several modules share. The plain versions themselves stay in their own files.
import ./cases { Case }
import ./events { Event }
import ./word { Width }

// The explanation of each event, from the first place where it happened.
pub data Told { details: Map<Event, Text> = Map() }

pub fn Told.add(edit self, event: Event, take detail: Text) {
  if not @details.has(event) { @details[event] = detail }
}

// Returns a small number's words, lowest first.
pub fn words(width: Width, number: Int, size: Size) -> List<u64> {
  List.filled_by(size, index => u64((number >> (index * width)) % (1 << width)))
}

// Returns how many of the tries build a case that triggers the event.
pub fn count_hits(event: Event, tries: Size, build: fn() -> Case?) -> Size {
  var hits = 0
  for _ in 0..tries {
    if build() is some(case) and case.triggers(event) { hits += 1 }
  }

  hits
}
