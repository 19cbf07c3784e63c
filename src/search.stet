// Improves a plan by lifting a few buffers out near one that reaches the top of the region, and
// dropping them back in another order. A move is kept unless it leaves more buffers at the top, or
// any above it. Once none is left there, the region has shrunk.
//
// So the current plan is always the smallest so far. budget.stet says what each move costs, and
// when the search stops.
//
// A pinned buffer is only an obstacle. It's never picked as a neighbor, and it's never at the top,
// since the lower bound is at least its end.
//
// row_search.stet makes the same moves faster, for most pipelines. Change the two together.
import random { Rng }
import ./budget { Budget }
import ./layout { Climb, Layout, Slot }
import ./pipeline { Buffer, Id, Pipeline }
import ./plan { Plan }

// These did well on random and image-like pipelines, though little depends on their exact values.
pub const max_lifted = 40
pub const max_hops = 2

type Search {
  buffers: [Buffer],
  has_pins: Bool,
  layout: Layout,
  rng: Rng,
  size: Int,
  at_top: List<Id> = [],  // The buffers that end at `size`.
  budget: Budget,
}

pub type Reordering = nudged | largest | longest | shuffled

pub fn improve(pipeline: Pipeline, start: Plan, lower_bound: Int, work: Int, seed: Int) -> Plan {
  require pipeline.pins_end_by(lower_bound)

  var layout = Layout(pipeline)
  for id, offset in start.offsets { layout.place(id, offset) }
  var search = Search {
    buffers: pipeline.buffers,
    has_pins: pipeline.pin_count() > 0,
    layout,
    rng: random.new(seed),
    size: start.size,
    budget: Budget(pipeline, lower_bound, work),
  }

  search.find_top()
  while not search.budget.should_stop(search.size) {
    search.try_move()
    if search.at_top.is_empty() { search.find_top() }
  }

  search.layout.plan()
}

fn Search.find_top(edit self) {
  @size = @layout.plan().size
  for id in 0..@layout.items.size {
    if @layout.slot(id).end == @size { @at_top.push(id) }
  }

  @budget.charge_sort(@layout.items.size)
}

fn Search.try_move(edit self) {
  var lifted = @choose_buffers()
  reorder(edit lifted, edit @rng)
  @lift_out(lifted)
  if @drop_back(lifted) {
    for slot in lifted {
      if slot.end < @size { @at_top.push(slot.id) }
    }

    @budget.charge_looks(@at_top.size)
    @at_top.retain(id => @layout.slot(id).end == @size)
  } else {
    for slot in lifted { @layout.place(slot.id, slot.start) }
  }
}

// Returns a buffer at the top, and others that lie close together at about the same time.
fn Search.choose_buffers(edit self) -> List<Slot> {
  top = @at_top[@rng.below(@at_top.size)]

  // What holds a buffer up may itself be held in place at some other step, so wander a little.
  var chosen = @neighbors(top)
  for _ in 0..@rng.between(0, max_hops) { chosen = @neighbors(chosen[@rng.below(chosen.size)].id) }

  count = @rng.between(2, max_lifted)
  if chosen.size > count {
    @budget.charge_sort(chosen.size)
    level = chosen[@rng.below(chosen.size)].start
    chosen.sort_by_int(slot => (slot.start - level).abs())
    chosen.truncate(count)
  }

  chosen.push_unique(@layout.slot(top))
  chosen
}

fn Search.neighbors(edit self, id: Id) -> List<Slot> {
  @budget.charge_looks(@layout.slots_to_scan(id))
  var found = @layout.alive_with(id)
  if @has_pins { found.retain(slot => @buffers[slot.id].pin is none) }
  found
}

fn reorder(edit slots: List<Slot>, edit rng: Rng) {
  match Reordering.all[rng.below(Reordering.all.size)] {
    :nudged => {
      slots.sort_by_int(slot => slot.start)
      for _ in 0..rng.between(1, 3) {
        moved = slots.remove(rng.below(slots.size))
        slots.insert(rng.between(0, slots.size), moved)
      }
    }
    :largest => sort_roughly(edit slots, edit rng, slot => F64(slot.end - slot.start))
    :longest => sort_roughly(edit slots, edit rng, slot => F64(slot.last - slot.first) + 1.0)
    :shuffled => rng.shuffle(edit slots)
  }
}

// Puts the heaviest first, after changing each weight at random by up to a half.
fn sort_roughly(edit slots: List<Slot>, edit rng: Rng, weight: fn(Slot) -> F64) {
  weighed = slots.map(slot => (weight(slot) * (0.5 + rng.float()), slot))
  slots = weighed.sorted_by(((noisy_weight, _)) => -noisy_weight).map(((_, slot)) => slot)
}

fn Search.lift_out(edit self, slots: [Slot]) {
  @budget.charge_lift(slots.size)
  for slot in slots {
    item = @layout.items[slot.id]
    @budget.charge_eras(item.last_era + 1 - item.first_era)
    @layout.remove(slot.id)
  }
}

// Places each lifted buffer as low as it fits. If the plan would be worse, it places none of them.
fn Search.drop_back(edit self, lifted: [Slot]) -> Bool {
  var room_at_top = lifted.count(slot => slot.end == @size)
  for placed, slot in lifted {
    offset = @lowest_offset(slot.id)
    end = offset + slot.end - slot.start
    if end == @size { room_at_top -= 1 }
    if end > @size or room_at_top < 0 {
      for undone in lifted[..placed] { @layout.remove(undone.id) }
      return false
    }

    @layout.place(slot.id, offset)
  }

  true
}

fn Search.lowest_offset(edit self, id: Id) -> Int {
  look_count = @layout.slots_to_scan(id)
  Climb { offset, revisits } = @layout.climb(id)
  @budget.charge_looks(look_count)
  @budget.charge_partners(look_count, @layout.items[id].partners.size)
  @budget.charge_revisits(revisits)
  offset
}
