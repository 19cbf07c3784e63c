// The search, for a pipeline that's seated in rows. It makes exactly the moves that search.stet
// does, and counts the same work for them, so it finds the same plan in far less time. Only its
// overhead is its own, as budget.stet explains.
import random { Rng }
import ./board { Board }
import ./budget { Budget }
import ./lift { Lift }
import ./neighbors { Eras, Picker }
import ./pipeline { Buffer, Pipeline }
import ./plan { Plan }
import ./ranking { Ranking }
import ./search { Reordering, max_hops, max_lifted }
import ./seating { Seat, Seating }

type Search {
  buffers: [Buffer],
  seating: read Seating,
  eras: read Eras,
  board: Board,
  picker: Picker,
  lift: Lift,
  ranking: Ranking = Ranking(),
  rng: Rng,
  size: u32 = 0,
  at_top: List<Seat> = [],  // The buffers that end at `size`.
  budget: Budget,
}

// `start` has to be a sound plan, with its empty buffers at 0.
pub fn improve(
  pipeline: Pipeline,
  seated: Seating,
  eras: Eras,
  start: Plan,
  lower_bound: Int,
  work: Int,
  seed: Int,
) -> Plan {
  require start.size <= seating.max_lane, pipeline.pins_end_by(lower_bound)

  var search = Search {
    buffers: pipeline.buffers,
    seating: seated,
    eras,
    board: Board.of_plan(seated, start),
    picker: Picker(seated, eras),
    lift: Lift(seated, eras),
    rng: random.new(seed),
    budget: Budget(pipeline, lower_bound, work),
  }

  var lifted = List<Seat>()
  search.find_top()
  while not search.budget.should_stop(search.size) {
    search.choose_buffers(edit lifted)
    search.reorder(edit lifted)
    search.try_move(lifted)
    if search.at_top.is_empty() { search.find_top() }
  }

  search.board.plan(seated)
}

fn Search.find_top(edit self) {
  @size = @board.size()
  @at_top = @board.seats_ending_at(@size)
  @at_top.sort_by(seat => @seating.guests[seat].id)
  @budget.charge_sort(@buffers.size)
}

fn Search.try_move(edit self, lifted: [Seat]) {
  below_top = lifted.count(seat => @board.end(seat) < @size)
  outcome = @lift.try_order(edit @board, lifted, @size)
  @budget.charge_lift(lifted.size)
  @budget.charge_looks(outcome.slots_scanned)
  @budget.charge_groups(outcome.groups_seen)
  for seat in lifted { @picker.note_placed(seat) }
  if not outcome.is_kept { return }

  @budget.charge_looks(@at_top.size + below_top)
  for turn, seat in lifted {
    if @board.end(seat) == @size and (outcome.moved >> turn) & 1 != 0 { @at_top.push(seat) }
  }

  @at_top.retain(seat => @board.end(seat) == @size)
}

fn Search.choose_buffers(edit self, edit chosen: List<Seat>) {
  top = @at_top[@rng.below(@at_top.size)]
  var center = @visit(top)
  for _ in 0..@rng.between(0, max_hops) { center = @visit(@any_neighbor(center)) }

  count = @rng.between(2, max_lifted)
  neighbor_count = @seating.guests[center].neighbor_count
  if neighbor_count > count {
    @budget.charge_sort(neighbor_count)
    level = @board.start(@any_neighbor(center))
    @picker.nearest(@board, center, level, count, edit chosen)
  } else {
    @picker.all(@board, center, edit chosen)
  }

  chosen.push_unique(top)
}

fn Search.visit(edit self, seat: Seat) -> Seat {
  @budget.charge_looks(@eras.lives[seat].slots_to_scan)
  seat
}

fn Search.any_neighbor(edit self, seat: Seat) -> Seat {
  @picker.neighbor_at(@board, seat, @rng.below(@seating.guests[seat].neighbor_count))
}

fn Search.reorder(edit self, edit seats: List<Seat>) {
  match Reordering.all[@rng.below(Reordering.all.size)] {
    :nudged => {
      @ranking.sort(edit seats, (at, seat) => (Int(@board.start(seat)), Int(at)))
      for _ in 0..@rng.between(1, 3) {
        moved = seats.remove(@rng.below(seats.size))
        seats.insert(@rng.between(0, seats.size), moved)
      }
    }
    :largest => @sort_roughly(edit seats, buffer => F64(buffer.size))
    :longest => @sort_roughly(edit seats, buffer => F64(buffer.last - buffer.first) + 1.0)
    :shuffled => @rng.shuffle(edit seats)
  }
}

// Positive floats are in the same order as their bits.
fn Search.sort_roughly(edit self, edit seats: List<Seat>, weight: fn(Buffer) -> F64) {
  @ranking.sort(edit seats, (at, seat) => {
    noisy_weight = weight(@buffers[@seating.guests[seat].id]) * (0.5 + @rng.float())
    (-Int(noisy_weight.bits()), Int(at))
  })
}
