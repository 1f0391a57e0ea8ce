// Chooses the step for a tip, and remembers the plan behind it so that its promise can be kept.
//
// The search only proposes plans. A promise comes from playing one by the real rules.
import ./line { Line }
import ./plan { Step, played_out }
import ./situation { Situation }
import ./search
import ./solutions
import ./trip { Trip }

// A next step, and the final score that it leads to.
pub data Advice { step: Step, promise: Int }

data ScoredPlan { steps: List<Step>, score: Int }

pub type Adviser {
  plans: Map<Situation, List<List<Step>>> = Map(),
  // A second search from one of these would only find the same plan.
  searched: Set<Trip> = Set(),
}
  // No plan is ever forgotten, so no promise is ever lost.
  claim every method { keeps_plans(old self, self) }

pub fn Adviser.new(line: Line) -> Adviser {
  var adviser = Adviser {}
  if solutions.perfect_plan(line) is some(steps) { adviser.remember(Trip.new(line), steps) }
  adviser
}

pub fn Adviser.advise(edit self, trip: Trip) -> Advice {
  require not trip.is_over()

  // The step isn't refused, and the promise still stands both here and after it.
  claim @can_reach(trip, result.promise)
  claim plan.after(trip, result.step) is some(next) and @can_reach(next, result.promise)

  // It's no less than any promise that stands, or than just closing the doors would give.
  claim every score: Int {
    if (old self).can_reach(trip, score) { result.promise >= score }
  }

  claim if played_out(trip, plan.coasting(trip)) is some(score) { result.promise >= score }

  @search_from(trip)
  best = @best_plan(trip) else panic("the doors can always close")
  step = best.steps[0]
  next = plan.after(trip, step) else panic("a plan with a score has no refused step")
  @remember(next, best.steps[1..])
  Advice { step, promise: best.score }
}

// Finds the plans that a tip there would choose from.
pub fn Adviser.search_from(edit self, trip: Trip) {
  require not trip.is_over()
  claim @plans_for(Situation.new(trip)).has(plan.coasting(trip))

  @remember(trip, plan.coasting(trip))
  if not @knows_perfect_run(trip) and @searched.add(trip) {
    @remember(trip, search.find_plan(trip))
  }
}

// Carries the best plan back over a step that has been undone.
pub fn Adviser.retrace(edit self, earlier: Trip, step: Step, later: Trip) {
  claim if plan.leads_to(earlier, step, later) {
    every score: Int {
      if (old self).can_reach(later, score) { @can_reach(earlier, score) }
    }
  }

  best = @best_plan(later) else return
  proof plan.plan_follows(earlier, step, later, best.steps)
  if @best_plan(earlier) is some(known) and known.score >= best.score { return }

  // The first of equal plans is chosen, and a push that gains nothing shouldn't be tipped.
  @remember(earlier, plan.coasting(earlier))
  @remember(earlier, [step] + best.steps)
}

// False doesn't mean that there's no such run, only that none has been found.
pub fn Adviser.knows_perfect_run(self, trip: Trip) -> Bool {
  claim result == @can_reach(trip, trip.line.full_score())

  @best_plan(trip) is some(best) and best.score >= trip.line.full_score()
}

// There's no tip at the end of the line, however well the run went.
pub fn Adviser.has_perfect_tip(self, trip: Trip) -> Bool {
  not trip.is_over() and @knows_perfect_run(trip)
}

fn Adviser.remember(edit self, trip: Trip, steps: [Step]) {
  claim @plans_for(Situation.new(trip)).has(steps) and keeps_plans(old self, self)

  @plans.get_or_insert(Situation.new(trip), []).push_unique(steps)
}

fn Adviser.best_plan(self, trip: Trip) -> ScoredPlan? {
  claim if result is some(best) {
    @plans_for(Situation.new(trip)).has(best.steps) and played_out(trip, best.steps) == best.score
  }

  claim every steps in @plans_for(Situation.new(trip)) {
    if played_out(trip, steps) is some(score) { result is some(best) and best.score >= score }
  }

  var best: ScoredPlan? = none
  for steps in try @plans.get(Situation.new(trip)) {
    score = plan.final_score(trip, steps) else continue
    if best is some(other) and other.score >= score { continue }
    best = ScoredPlan { steps, score }
  }

  best
}

spec fn Adviser.plans_for(self, situation: Situation) -> [List<Step>] {
  @plans.get(situation) else []
}

// Some plan that's remembered ends this trip with at least that score.
pub spec fn Adviser.can_reach(self, trip: Trip, score: Int) -> Bool {
  any steps in @plans_for(Situation.new(trip)) {
    played_out(trip, steps) is some(final) and final >= score
  }
}

pub spec fn keeps_plans(before: Adviser, after: Adviser) -> Bool {
  every situation: Situation {
    every steps in before.plans_for(situation) { after.plans_for(situation).has(steps) }
  }
}

// A promise stands whatever is asked later, and at the end of the line it has been kept.
pub proof fn promise_is_kept(before: Adviser, after: Adviser, trip: Trip, promise: Int) {
  require before.can_reach(trip, promise) and keeps_plans(before, after)
  claim after.can_reach(trip, promise)
  claim if trip.is_over() { trip.score() >= promise }
}
