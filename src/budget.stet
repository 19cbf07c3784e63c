// What a search's moves cost, and why it stops. A search counts its costs instead of watching the
// clock, so that a list gives the same plan on every machine. It keeps two counts:
//
// - Work is what a move costs on sorted lists, where a unit is about one look at a placed buffer.
//   search.stet and row_search.stet must count exactly the same work for each move, or they'd stop
//   after different moves, and find different plans.
// - Overhead is the time that work misses on awkward lists, as when a long life has to climb a
//   staircase of other buffers. Each search has its own, so their plans may differ if it runs out.
//   Most searches end long before it does.
import ./pipeline { Pipeline }
import ./seating

// A search's work at an effort of 1. A short list has few arrangements to try, so it gets less.
const work_per_buffer = 200_000
const max_work_per_effort = 30_000_000

// The work for each buffer that's sorted or lifted, and for each time that a climb goes back to an
// era.
const work_to_sort = 5
const work_to_lift = 50
const work_to_revisit = 4

// Overhead is counted in ticks, because a look at a group of 16 seats, which is one tick, takes
// less than half as long as a unit of work.
const ticks_per_work = 2
const ticks_to_revisit = work_to_revisit * ticks_per_work

// Lifting a buffer takes it out of each era's list and puts it back, often twice. Its work covers
// that for a few eras.
const covered_eras = 8
const ticks_per_further_era = 64

// A look at a placed buffer may take a binary search of the partners, and covers a short one.
const covered_halvings = 7
const ticks_per_further_halving = 4

// What one search has spent, and may spend.
pub type Budget {
  lower_bound: Int,
  max_work: Int,
  has_many_pins: Bool,
  work: Int = 0,
  overhead_ticks: Int = 0,
}

// How much work each search may do.
pub fn work_for(effort: u32, buffer_count: Size) -> Int {
  Int(effort) * min(buffer_count * work_per_buffer, max_work_per_effort)
}

pub fn Budget.new(pipeline: Pipeline, lower_bound: Int, max_work: Int) -> Budget {
  Budget { lower_bound, max_work, has_many_pins: seating.has_many_pins(pipeline) }
}

// A search stops when its plan meets the lower bound, when it has done all its work, or when its
// overhead has come to as much as that.
pub fn Budget.should_stop(self, plan_size: Int) -> Bool {
  plan_size <= @lower_bound or @work >= @max_work or @overhead_ticks / ticks_per_work >= @max_work
}

// The next three are the work that both searches count.
pub fn Budget.charge_looks(edit self, buffer_count: Int) { @work += buffer_count }

pub fn Budget.charge_sort(edit self, buffer_count: Int) { @work += buffer_count * work_to_sort }

pub fn Budget.charge_lift(edit self, buffer_count: Int) { @work += buffer_count * work_to_lift }

// On sorted lists, a lifted buffer's life is overhead if it spans many eras.
pub fn Budget.charge_eras(edit self, era_count: Int) {
  @overhead_ticks += max(era_count - covered_eras, 0) * ticks_per_further_era
}

// On sorted lists, each look is overhead if the buffer that's being placed has many partners.
pub fn Budget.charge_partners(edit self, look_count: Int, partner_count: Size) {
  further_halvings = max(u64(partner_count).bit_width() - covered_halvings, 0)
  @overhead_ticks += look_count * further_halvings * ticks_per_further_halving
}

// On sorted lists, going back to an era during a climb is overhead. Many pins can form a long
// staircase, so among those it uses up work as well. That's the only work that rows can't count,
// and they're never used for such a pipeline.
pub fn Budget.charge_revisits(edit self, revisit_count: Int) {
  @overhead_ticks += revisit_count * ticks_to_revisit
  if @has_many_pins { @work += revisit_count * work_to_revisit }
}

// In rows, the only overhead is the groups of seats that are looked at.
pub fn Budget.charge_groups(edit self, group_count: Int) { @overhead_ticks += group_count }
