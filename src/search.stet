// Looks for a small set of cases that triggers every event.
import random { Rng }
import ./cases { Case }
import ./cover
import ./division_plans
import ./events { Event, lists }
import ./multiplication_plans
import ./obstacles
import ./shape { Shape }

// The effort is counted in word multiplications and never in time, so that a run repeats exactly.
const work_budget = 50_000_000

// Short operands get this many. The tie with two words by two needs them, since its aimed plan may
// hit only one time in 200.
const max_tries = 4000

// At the usual widths an aimed plan hits at least one time in ten, so 200 tries rarely all miss.
// The plan for lowered_and_raised hits about one time in fifty, so it gets five times as many.
fn min_aimed_tries(event: Event) -> Int {
  if event is :lowered_and_raised { 1000 } else { 200 }
}

// Only this module can make or change one, so nothing can drop a case on the way to the report.
pub type Outcome {
  pub readonly shape: Shape,
  pub readonly seed: Int,
  pub readonly cases: List<Case>,
  pub readonly unreached: List<Event>,
}
  claim every case in @cases { case.shape == @shape }

  // An event of the algorithm is listed beside a case or named as not reached, and never both.
  claim every event: Event {
    @unreached.has(event)
      == (event.belongs_to(@shape.operation, @shape.algorithm) and not cover.reaches(@cases, event))
  }

  // No case lists an event of another operation or algorithm.
  claim every event: Event {
    if not event.belongs_to(@shape.operation, @shape.algorithm) { not cover.reaches(@cases, event) }
  }

  // No case is spare.
  claim every index in 0..@cases.size { cover.is_needed(@cases, index) }

pub fn run(shape: Shape, seed: Int) -> Outcome {
  claim result.shape == shape and result.seed == seed
  claim never uses cases.divide except [build_aimed, build_any]
  claim never uses cases.multiply except [build_aimed, build_any]
  claim covers_every_try(result.cases)

  kept = cover.trim(gather(shape, seed))
  prove every case in kept {
    every event: Event {
      if lists(case.findings, event) { event.belongs_to(shape.operation, shape.algorithm) }
    }
  }

  unreached = cover.unreached(kept, shape.events())
  Outcome { shape, seed, cases: kept, unreached }
}

// Each event of each case that was built is listed beside one of these.
spec fn covers_every_try(kept: [Case]) -> Bool {
  (every build_aimed(_, _, _) returned built { covers(kept, built) })
    and every build_any(_, _) returned built { covers(kept, built) }
}

spec fn covers(kept: [Case], built: Case?) -> Bool {
  if built is some(case) {
    every finding in case.findings {
      any other in kept { lists(other.findings, finding.event) }
    }
  } else {
    true
  }
}

fn gather(shape: Shape, seed: Int) -> List<Case> {
  claim every case in result { case.shape == shape }
  claim covers_every_try(result)

  var rng = random.new(seed), pool = List<Case>()
  affordable = min(work_budget / work_per_case(shape), max_tries)

  // In each loop, a try either joins the pool or has no event that the pool lacks.
  for event in shape.events() {
    invariant covers_every_try(pool)

    if obstacles.lacking(event, shape) is not none or cover.reaches(pool, event) { continue }
    for _ in 0..max(affordable, min_aimed_tries(event)) {
      invariant covers_every_try(pool)

      // A try that misses its event may hit another. One with nothing new would only take memory.
      case = build_aimed(shape, event, edit rng) else continue
      if case.findings.any(finding => not cover.reaches(pool, finding.event)) { pool.push(case) }
      if cover.reaches(pool, event) { break }
    }
  }

  // Plans that mix the patterns find cases with many events each, which makes the set smaller. They
  // also reach events at widths that are too narrow for the aimed plans' reasoning.
  for _ in 0..affordable {
    invariant covers_every_try(pool)

    if build_any(shape, edit rng) is some(case) { pool.push(case) }
  }

  pool
}

fn build_aimed(shape: Shape, event: Event, edit rng: Rng) -> Case? {
  match shape.operation {
    :divide => division_plans.aim(event, shape).build(shape, edit rng)
    :multiply => multiplication_plans.aim(event).build(shape, edit rng)
  }
}

fn build_any(shape: Shape, edit rng: Rng) -> Case? {
  match shape.operation {
    :divide => division_plans.any_plan(edit rng).build(shape, edit rng)
    :multiply => multiplication_plans.any_plan(edit rng).build(shape, edit rng)
  }
}

// Choosing, converting and checking a word costs about as much as 40 steps of the inner loop.
fn work_per_case(shape: Shape) -> Int {
  passes = match shape.operation {
    :divide => shape.first - shape.second + 1
    :multiply => shape.first
  }

  passes * shape.second + 40 * (shape.first + shape.second)
}
