// Chooses a few cases that between them trigger every event that any case does.
import ./cases { Case }
import ./events { Event }

pub fn reaches(cases: [Case], event: Event) -> Bool {
  claim result == any case in cases { lists(case, event) }

  cases.any(case => case.triggers(event))
}

// Returns the events, among those wanted, that none of the cases triggers.
pub fn unreached(cases: [Case], wanted: [Event]) -> List<Event> {
  claim every event: Event {
    result.has(event) == (wanted.has(event) and not cases.any(case => lists(case, event)))
  }

  wanted.filter(event => not reaches(cases, event))
}

// The set isn't always the smallest possible. Of two equally useful cases, the earlier is kept.
pub fn trim(cases: [Case]) -> List<Case> {
  // No event is lost, and no case is made up.
  claim every case in cases {
    every finding in case.findings { result.any(kept => lists(kept, finding.event)) }
  }

  claim every kept in result { cases.has(kept) }

  // Dropping any more would lose an event.
  claim every index in 0..result.size { is_needed(result, index) }

  drop_spares(pick_greedily(cases))
}

spec fn lists(case: Case, event: Event) -> Bool {
  any finding in case.findings { finding.event == event }
}

// The case has an event that no other has.
pub spec fn is_needed(cases: [Case], index: Int) -> Bool {
  0 <= index < cases.size and any finding in cases[index].findings {
    every other in 0..cases.size { other == index or not lists(cases[other], finding.event) }
  }
}

// Keeps taking the case that adds the most events, until none adds any.
fn pick_greedily(cases: [Case]) -> List<Case> {
  claim every event: Event { reaches(result, event) == reaches(cases, event) }
  claim every kept in result { cases.has(kept) }

  var picked = List<Case>()
  loop {
    missing = unreached(picked, Event.all)
    best = cases.find_min_by(case => -missing.count(event => case.triggers(event))) else break
    if not missing.any(event => reaches(cases, event)) { break }
    picked.push(cases[best])
  }

  picked
}

// An early pick can be made redundant by later ones.
fn drop_spares(take cases: List<Case>) -> List<Case> {
  claim every event: Event { reaches(result, event) == reaches(old cases, event) }
  claim every kept in result { (old cases).has(kept) }
  claim every index in 0..result.size { is_needed(result, index) }

  loop {
    spare = find_spare(cases) else return cases

    // Each of a spare case's events is listed by another case too.
    prove every event: Event {
      reaches(cases.without(spare), event) == reaches(cases, event)
    }

    _ = cases.remove(spare)
  }
}

// Returns the position of a case whose events are all triggered by other cases too.
fn find_spare(cases: [Case]) -> Size? {
  claim if result is some(index) { index < cases.size and not is_needed(cases, index) }
  claim if result is none {
    every index in 0..cases.size { is_needed(cases, index) }
  }

  for index in 0..cases.size {
    if not has_own_event(cases, index) { return index }
  }

  none
}

fn has_own_event(cases: [Case], index: Size) -> Bool {
  require index < cases.size
  claim result == is_needed(cases, index)

  cases[index].findings.any(finding => not reaches_without(cases, index, finding.event))
}

fn reaches_without(cases: [Case], skipped: Size, event: Event) -> Bool {
  claim result == any other in 0..cases.size { other != skipped and lists(cases[other], event) }

  for index, case in cases {
    if index != skipped and case.triggers(event) { return true }
  }

  false
}
