// Improves a plan by lifting a few buffers out near one that reaches the top of the region, and
// dropping them back in another order. A move is kept unless it leaves more buffers at the top, or
// any above it. Once none is left there, the region has shrunk.
//
// So the current plan is always the smallest so far. The search counts its work instead of watching
// the clock, so that a list gives the same plan on every machine.
//
// Work is counted in placed buffers, but a long life can cost far more than the buffers beside it:
// they may be few for its eras, or form a staircase that it climbs a stair at a time. So can a long
// list of partners. That overhead is counted apart, and may be as much as the work. Most searches
// end long before it runs out.
//
// A pinned buffer is only an obstacle. It's never picked as a neighbor, and it's never at the top,
// since the lower bound is at least its end.
//
// row_search.stet makes the same moves faster, for most pipelines. Change the two together.
import random { Rng }
import ./layout { Climb, Layout, Slot }
import ./pipeline { Buffer, Id, Pipeline }
import ./plan { Plan }

// These did well on random and image-like pipelines, though little depends on their exact values.
pub const max_lifted = 40
pub const max_hops = 2

// A unit of work is about one look at a placed buffer. Sorting or moving a buffer takes several,
// and so does going back to an era.
pub const work_to_sort = 5
pub const work_to_move = 50
const work_to_revisit = 4

// Moving a buffer takes it out of each era's list and puts it back, often twice. Its work covers
// that for a few eras. The rest of a longer life is overhead.
const covered_eras = 8
const work_per_further_era = 32

// A look at a placed buffer may take a binary search of the partners, and covers a short one.
const covered_halvings = 7
const work_per_further_halving = 2

type Search {
  buffers: [Buffer],
  has_pins: Bool,
  has_many_pins: Bool,
  layout: Layout,
  rng: Rng,
  size: Int,
  at_top: List<Id> = [],  // The buffers that end at `size`.
  work_left: Int,
  overhead_left: Int,
}

pub type Reordering = nudged | largest | longest | shuffled

// Stops when the plan meets the lower bound or the work or its overhead runs out.
pub fn improve(pipeline: Pipeline, start: Plan, lower_bound: Int, work: Int, seed: Int) -> Plan {
  require pipeline.pins_end_by(lower_bound)

  var layout = Layout(pipeline)
  for id, offset in start.offsets { layout.place(id, offset) }
  var search = Search {
    buffers: pipeline.buffers,
    has_pins: pipeline.pin_count() > 0,
    has_many_pins: pipeline.has_many_pins(),
    layout,
    rng: random.new(seed),
    size: start.size,
    work_left: work,
    overhead_left: work,
  }

  search.find_top()
  while search.size > lower_bound and search.work_left > 0 and search.overhead_left > 0 {
    search.try_move()
    if search.at_top.is_empty() { search.find_top() }
  }

  search.layout.plan()
}

fn Search.find_top(edit self) {
  @size = @layout.plan().size
  for id in 0..@layout.items.size {
    if @layout.slot(id).end == @size { @at_top.push(id) }
  }

  @work_left -= @layout.items.size * work_to_sort
}

fn Search.try_move(edit self) {
  var lifted = @choose_buffers()
  reorder(edit lifted, edit @rng)
  @work_left -= lifted.size * work_to_move
  for slot in lifted {
    item = @layout.items[slot.id]
    era_count = item.last_era + 1 - item.first_era
    @overhead_left -= max(era_count - covered_eras, 0) * work_per_further_era
    @layout.remove(slot.id)
  }

  if @drop_back(lifted) {
    for slot in lifted {
      if slot.end < @size { @at_top.push(slot.id) }
    }

    @work_left -= @at_top.size
    @at_top.retain(id => @layout.slot(id).end == @size)
  } else {
    for slot in lifted { @layout.place(slot.id, slot.start) }
  }
}

// Returns a buffer at the top, and others that lie close together at about the same time.
fn Search.choose_buffers(edit self) -> List<Slot> {
  top = @at_top[@rng.below(@at_top.size)]

  // What holds a buffer up may itself be held in place at some other step, so wander a little.
  var chosen = @neighbors(top)
  for _ in 0..@rng.between(0, max_hops) { chosen = @neighbors(chosen[@rng.below(chosen.size)].id) }

  count = @rng.between(2, max_lifted)
  if chosen.size > count {
    @work_left -= chosen.size * work_to_sort
    level = chosen[@rng.below(chosen.size)].start
    chosen.sort_by_int(slot => (slot.start - level).abs())
    chosen.truncate(count)
  }

  chosen.push_unique(@layout.slot(top))
  chosen
}

fn Search.neighbors(edit self, id: Id) -> List<Slot> {
  @work_left -= @layout.slots_to_scan(id)
  var found = @layout.alive_with(id)
  if @has_pins { found.retain(slot => @buffers[slot.id].pin is none) }
  found
}

fn reorder(edit slots: List<Slot>, edit rng: Rng) {
  match Reordering.all[rng.below(Reordering.all.size)] {
    :nudged => {
      slots.sort_by_int(slot => slot.start)
      for _ in 0..rng.between(1, 3) {
        moved = slots.remove(rng.below(slots.size))
        slots.insert(rng.between(0, slots.size), moved)
      }
    }
    :largest => sort_roughly(edit slots, edit rng, slot => F64(slot.end - slot.start))
    :longest => sort_roughly(edit slots, edit rng, slot => F64(slot.last - slot.first) + 1.0)
    :shuffled => rng.shuffle(edit slots)
  }
}

// Puts the heaviest first, after changing each weight at random by up to a half.
fn sort_roughly(edit slots: List<Slot>, edit rng: Rng, weight: fn(Slot) -> F64) {
  weighed = slots.map(slot => (weight(slot) * (0.5 + rng.float()), slot))
  slots = weighed.sorted_by(((noisy_weight, _)) => -noisy_weight).map(((_, slot)) => slot)
}

// Places each lifted buffer as low as it fits. If the plan would be worse, it places none of them.
fn Search.drop_back(edit self, lifted: [Slot]) -> Bool {
  var room_at_top = lifted.count(slot => slot.end == @size)
  for placed, slot in lifted {
    scanned = @layout.slots_to_scan(slot.id)
    Climb { offset, revisits } = @layout.climb(slot.id)
    halvings = u64(@layout.items[slot.id].partners.size).bit_width()
    @work_left -= scanned
    @overhead_left -= revisits * work_to_revisit
    @overhead_left -= scanned * max(halvings - covered_halvings, 0) * work_per_further_halving

    // With many pins, the climb is work as well. Rows, which couldn't count it, never meet those.
    if @has_many_pins { @work_left -= revisits * work_to_revisit }

    end = offset + slot.end - slot.start
    if end == @size { room_at_top -= 1 }
    if end > @size or room_at_top < 0 {
      for undone in lifted[..placed] { @layout.remove(undone.id) }
      return false
    }

    @layout.place(slot.id, offset)
  }

  true
}
