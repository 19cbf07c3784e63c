// Tries several ways to lay out a pipeline, and chooses the smallest plan:
//
// 1. It places the buffers in each greedy order.
// 2. Unless the best of those meets the lower bound, it searches from there.
// 3. If whole chains beat the searches, it searches again from those.
import parallel
import ./bound { Bound }
import ./budget
import ./chains
import ./greedy
import ./neighbors { Eras }
import ./pipeline { Buffer, ByteCount, Pipeline, Step }
import ./plan { Plan }
import ./row_search
import ./search
import ./seating { Seating }

// A search can get stuck by bad luck, so several run side by side. Their number doesn't depend on
// the machine's cores, since the plan would then depend on them too.
const search_count = 4

// Searches that start again from whole chains get this much less work, to stay within the time.
const restart_divisor = 8

pub data Attempt { method: Text, plan: Plan }

pub type Outcome {
  pub readonly attempts: List<Attempt>,
  pub readonly chosen: Attempt,
  pub readonly bound: Bound,
}
  // The chosen plan is the smallest one tried.
  claim @attempts.has(@chosen)
  claim every attempt in @attempts { @chosen.plan.size <= attempt.plan.size }

pub fn Outcome.lower_bound(self) -> Int { @bound.bytes }

pub fn Outcome.is_optimal(self) -> Bool { @chosen.plan.size == @lower_bound() }

// How the chosen plan compares with a region, and by how many bytes.
pub type Fit = yes(spare: Int) | impossible(bound_over: Int) | not_found(plan_over: Int)

pub fn Outcome.fit_in(self, region: ByteCount) -> Fit {
  claim (result is :yes(_)) == (@chosen.plan.size <= region)

  if @chosen.plan.size <= region { return :yes(region - @chosen.plan.size) }
  if @lower_bound() > region { return :impossible(@lower_bound() - region) }
  :not_found(@chosen.plan.size - region)
}

// The search's work grows in proportion to `effort`, and 0 skips it.
pub fn find_plan(pipeline: Pipeline, effort: u32) -> Outcome {
  proved require not pipeline.buffers.is_empty()
  claim plan.is_sound(pipeline.buffers, result.chosen.plan)
  claim all_are_sound(pipeline.buffers, result.attempts)
  claim result.is_optimal() == (result.chosen.plan.size == bound.lower_bound(pipeline))
  claim bound.is_lower_bound(pipeline.buffers, result.lower_bound())
  claim every step: Step {
    bound.load_at(pipeline.buffers, step) <= result.lower_bound()
  }

  claim result.bound == bound.of(pipeline)
  claim if result.bound is Bound { bytes, source: :step(step) } {
    bytes == bound.load_at(pipeline.buffers, step)
  }

  // Nothing beats a plan that's called optimal.
  claim if result.is_optimal() {
    bound.is_lower_bound(pipeline.buffers, result.chosen.plan.size)
  }

  // No plan fits a region that's called impossible, and every buffer is inside one that's said to
  // fit.
  claim every region: ByteCount {
    match result.fit_in(region) {
      :yes(_) => plan.ends_by(pipeline.buffers, result.chosen.plan, region)
      :impossible(_) => bound.is_lower_bound(pipeline.buffers, region + 1)
      :not_found(_) => result.lower_bound() <= region < result.chosen.plan.size
    }
  }

  seated = seating.of(pipeline)
  least = bound.of(pipeline) else panic("any buffer sets a bound")
  var attempts = greedy_attempts(pipeline, seated)
  searcher = Searcher { pipeline, seated, lower_bound: least.bytes }
  work = budget.work_for(effort, pipeline.buffers.size)
  attempts.append(searcher.search_then_try_chains(smallest(attempts).plan, work))
  chosen = smallest(attempts)
  Outcome { attempts, chosen, bound: least }
}

pub spec fn all_are_sound(buffers: [Buffer], attempts: [Attempt]) -> Bool {
  every attempt in attempts { plan.is_sound(buffers, attempt.plan) }
}

// Every attempt's size is printed, so the plans that lose are checked too.
fn checked(pipeline: Pipeline, take attempt: Attempt) -> Attempt {
  claim plan.is_sound(pipeline.buffers, result.plan)

  if not plan.check(pipeline.buffers, attempt.plan) { panic("the planner made an unsound plan") }
  attempt
}

// The last orders take longest, so they're started first.
fn greedy_attempts(pipeline: Pipeline, seated: read Seating?) -> List<Attempt> {
  proved require if seated is some(rows) { rows.is_for(pipeline) }
  claim all_are_sound(pipeline.buffers, result)

  var attempts = parallel.map(greedy.Order.all.reversed(), order => {
    found = greedy.place_all(pipeline, order, seated)
    checked(pipeline, Attempt { method: order.title, plan: found })
  })

  attempts.reverse()
  attempts
}

// What all the searches of one pipeline share.
type Searcher { pipeline: read Pipeline, seated: read Seating?, lower_bound: Int }

// Returns no attempts if there's nothing to search for, and otherwise one for each search.
fn Searcher.search_then_try_chains(self, start: Plan, work: Int) -> List<Attempt> {
  claim all_are_sound(@pipeline.buffers, result)

  if work == 0 or start.size == @lower_bound { return [] }

  // Whole chains don't always make the better start, so they have to beat the searches first.
  found = @run_searches(start, work)
  whole = @whole_chains_below(smallest(found).plan.size) else return found
  @run_searches(whole, work / restart_divisor)
}

fn Searcher.whole_chains_below(self, to_beat: Int) -> Plan? {
  if not chains.are_worth_trying(@pipeline.buffers, to_beat, @lower_bound) { return none }
  chains.place_whole(@pipeline, to_beat)
}

// Searches in rows if the pipeline and the start suit them, and otherwise on sorted lists.
fn Searcher.run_searches(self, start: Plan, work: Int) -> List<Attempt> {
  claim all_are_sound(@pipeline.buffers, result)

  if @seated is some(rows) and start.size <= seating.max_lane {
    eras = Eras(@pipeline, rows)
    return attempt_each_seed(@pipeline, seed => {
      row_search.improve(@pipeline, rows, eras, start, @lower_bound, work, seed)
    })
  }

  attempt_each_seed(@pipeline, seed => search.improve(@pipeline, start, @lower_bound, work, seed))
}

// Makes a plan for each seed, side by side, and checks them all.
fn attempt_each_seed(pipeline: Pipeline, improve: pure fn(Int) -> Plan) -> List<Attempt> {
  parallel.filled_by(search_count, seed => {
    checked(pipeline, Attempt { method: "search {seed + 1}", plan: improve(seed) })
  })
}

// Of equal plans, the one that was tried first wins.
fn smallest(attempts: [Attempt]) -> Attempt {
  attempts.min_by(attempt => attempt.plan.size) else panic("there's always an attempt")
}
