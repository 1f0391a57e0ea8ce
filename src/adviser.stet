// Chooses the step for a tip, and remembers the plan behind it so that its promise can be kept.
//
// The search only proposes plans. A promise comes from playing one by the real rules.
import ./line { Line }
import ./plan { Step, played_out }
import ./position { Position }
import ./search
import ./solutions
import ./trip { Trip }

// A next step, and the final score that it leads to.
pub data Advice { step: Step, promise: Int }

data ScoredPlan { steps: List<Step>, score: Int }

pub type Adviser { plans: Map<Position, List<List<Step>>> = Map() }

pub fn Adviser.new(line: Line) -> Adviser {
  var adviser = Adviser {}
  if solutions.perfect_plan(line) is some(steps) { adviser.remember(Trip.new(line), steps) }
  adviser
}

pub fn Adviser.advise(edit self, trip: Trip) -> Advice {
  require not trip.is_over()

  @remember(trip, plan.coasting(trip))
  if not @knows_perfect_run(trip) { @remember(trip, search.find_plan(trip)) }

  best = @best_plan(trip) else panic("the doors can always close")
  step = best.steps[0]
  next = plan.after(trip, step) else panic("a plan with a score has no refused step")
  @remember(next, best.steps[1..])
  Advice { step, promise: best.score }
}

// False doesn't mean that there's no such run, only that none has been found.
pub fn Adviser.knows_perfect_run(self, trip: Trip) -> Bool {
  @best_plan(trip) is some(best) and best.score >= trip.line.full_score()
}

fn Adviser.remember(edit self, trip: Trip, steps: [Step]) {
  @plans.get_or_insert(Position.new(trip), []).push_unique(steps)
}

fn Adviser.best_plan(self, trip: Trip) -> ScoredPlan? {
  var best: ScoredPlan? = none
  for steps in try @plans.get(Position.new(trip)) {
    score = plan.final_score(trip, steps) else continue
    if best is some(other) and other.score >= score { continue }
    best = ScoredPlan { steps, score }
  }

  best
}
