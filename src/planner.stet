// Tries several ways to lay out a pipeline, and chooses among them.
import parallel
import ./bound { Load }
import ./greedy
import ./pipeline { Pipeline }
import ./plan { Plan }

pub data Attempt { method: Text, plan: Plan }

pub type Outcome {
  pub readonly attempts: List<Attempt>,
  pub readonly chosen: Attempt,
  pub readonly busiest: Load?,
}
  // The chosen plan is the smallest one tried.
  claim @attempts.has(@chosen)
  claim every attempt in @attempts { @chosen.plan.size <= attempt.plan.size }

pub fn Outcome.lower_bound(self) -> Int { @busiest?.bytes else 0 }

pub fn Outcome.is_optimal(self) -> Bool { @chosen.plan.size == @lower_bound() }

pub fn find_plan(pipeline: Pipeline) -> Outcome {
  claim plan.is_sound(pipeline.buffers, result.chosen.plan)
  claim result.is_optimal() == (result.chosen.plan.size == bound.lower_bound(pipeline))

  attempts = parallel.map(greedy.Order.all, order => {
    Attempt { method: order.title, plan: greedy.place_all(pipeline, order) }
  })

  chosen = smallest(attempts)
  if not plan.check(pipeline.buffers, chosen.plan) { panic("the planner made an unsound plan") }
  Outcome { attempts, chosen, busiest: bound.busiest_step(pipeline) }
}

// Of equal plans, the one that was tried first wins.
fn smallest(attempts: [Attempt]) -> Attempt {
  attempts.min_by(attempt => attempt.plan.size) else panic("there's always an attempt")
}
