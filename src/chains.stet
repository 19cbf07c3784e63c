// A plan that keeps each chain whole. A chain is a run of unpinned buffers in which each may
// overwrite the one before, and it's whole if they're all at one offset.
//
// The greedy orders and the search put one buffer at a time as low as it fits. That can be an
// offset that doesn't suit a later buffer of its chain, which then has to lie on top of its input.
import ./layout { Layout }
import ./pipeline { Buffer, Id, Pipeline }
import ./plan { Plan }

// Placing more chains than this takes a noticeable time, and a greedy plan for so many seldom gets
// nearer to the bound than a twentieth of it.
const many_chains = 1_000
const near_divisor = 20

// The buffers of a chain, in order, and the size of the largest.
type Chain { ids: List<Id>, size: Int }

// Whether to try whole chains against a plan of this size. A lone chain is tried for any excess.
pub fn are_worth_trying(buffers: [Buffer], size: Int, lower_bound: Int) -> Bool {
  chain_count = buffers.count(buffer => {
    buffer.pin is none and buffer.overwrites.all(input => buffers[input].pin is not none)
  })

  size - lower_bound > if chain_count > many_chains { lower_bound / near_divisor } else { 0 }
}

// Places the pinned buffers, and then each chain as low as it fits whole, largest first. Returns
// none unless that's a smaller plan than `to_beat`.
pub fn place_whole(pipeline: Pipeline, to_beat: Int) -> Plan? {
  require pipeline.pins_end_by(to_beat - 1)

  var chains = find_all(pipeline)
  if chains.all(chain => chain.ids.size == 1) { return none }

  var layout = Layout(pipeline)
  for id, buffer in pipeline.buffers {
    if buffer.pin is some(offset) { layout.place(id, offset) }
  }

  chains.sort_by_int(chain => -chain.size)
  for chain in chains {
    offset = match chain.ids {
      [id] => layout.lowest_offset(id)
      else => lowest_shared_offset(layout, chain.ids, to_beat)
    }

    if offset + chain.size >= to_beat { return none }
    for id in chain.ids { layout.place(id, offset) }
  }

  layout.plan()
}

// Every unpinned buffer is in one chain, which may have no other. An empty one has to be at 0, so
// it stays alone. Each output takes the largest of its inputs that no earlier one has taken.
fn find_all(pipeline: Pipeline) -> List<Chain> {
  buffers = pipeline.buffers
  var next: List<Id?> = List.filled(buffers.size, none)
  var has_input = List.filled(buffers.size, false)
  for id, output in buffers {
    if not can_link(output) { continue }
    free = output.overwrites.filter(input => can_link(buffers[input]) and next[input] is none)
    input = free.max_by(input => buffers[input].size) else continue
    next[input] = id
    has_input[id] = true
  }

  var chains = List<Chain>()
  for first in pipeline.by_first {
    if has_input[first] or buffers[first].pin is not none { continue }
    var chain = Chain { ids: [], size: 0 }, link: Id? = first
    while link is some(id) {
      chain.ids.push(id)
      chain.size = max(chain.size, buffers[id].size)
      link = next[id]
    }

    chains.push(chain)
  }

  chains
}

fn can_link(buffer: Buffer) -> Bool { buffer.size > 0 and buffer.pin is none }

// A placed buffer keeps a chain off the offsets in `from..end`. The exception is its own `start`,
// if all of the chain's buffers that it meets may overwrite it or be overwritten by it.
type Obstacle { from: Int, start: Int, end: Int, can_share: Bool }

// Returns the lowest offset at which all these buffers fit, or else one that's at least `limit`.
// Asking the layout for one after another could take a round of the whole chain for each obstacle.
fn lowest_shared_offset(layout: Layout, ids: [Id], limit: Int) -> Int {
  var obstacles = Map<Id, Obstacle>(), alignment = 1
  for id in ids {
    item = layout.items[id]
    for slot in layout.alive_with(id) {
      unmet = Obstacle { from: slot.start, start: slot.start, end: slot.end, can_share: true }
      edit obstacle = obstacles.get_or_insert(slot.id, unmet)
      obstacle.from = min(obstacle.from, slot.start - item.size + 1)
      obstacle.can_share = obstacle.can_share and item.is_partner(slot)
    }

    // From the limit up, all alignments are alike: 0 is their only multiple below it.
    common_multiple = i128(alignment / alignment.gcd(item.alignment)) * item.alignment
    alignment = Int(min(common_multiple, limit))
  }

  var blocked = List<(Int, Int)>()
  for _, Obstacle { from, start, end, can_share } in obstacles {
    if can_share {
      blocked.extend([(from, start), (start + 1, end)])
    } else {
      blocked.push((from, end))
    }
  }

  blocked.sort_by_int(range => range.0)
  var offset = 0
  for (from, end) in blocked {
    if from > offset { break }
    if end > offset { offset = end.round_up(alignment) }
  }

  offset
}
