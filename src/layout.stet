// A plan that's being built. It finds the lowest offset at which a buffer fits.
//
// Time is cut into eras, and each era lists the placed buffers that are alive in it, by offset. An
// era lasts until as many buffers have started in it as it inherited. So the lists take linear
// space in all, and a buffer is compared with about as many others as are alive beside it.
part proofs/layout

import ./pipeline { Buffer, ByteCount, Id, Pipeline, Step }
import ./placement
import ./plan { Plan }

// A shorter era would cost more to visit than it saves.
const min_starts_per_era = 16

// What placing a buffer needs to know about it.
pub data Item {
  size: ByteCount,
  first: Step,
  last: Step,
  alignment: pipeline.Alignment,
  first_era: Size,
  last_era: Size,
  partners: List<Id>,  // The buffers that it may overwrite or be overwritten by, sorted.
}

// The bytes and the steps that a placed buffer takes.
pub data Slot { start: ByteCount, end: ByteCount, first: Step, last: Step, id: Id }

pub type Layout {
  pub readonly items: List<Item>,
  pub readonly offsets: List<ByteCount?>,
  eras: List<List<Slot>>,
  pub readonly buffers: ProofOnly<List<Buffer>>,
}
  claim @offsets.size == @items.size
  claim describe(@items, @buffers, @eras.size) and list_partners(@items, @buffers)
  claim every era, slots in @eras { list_era(@items, @offsets, era, slots) }

// How far a search has got through one era, for one buffer.
type Scan { id: Id, era: Size, next: Size = 0 }

// The lowest offset that a search hasn't ruled out. If the buffer would share it with a partner and
// can't stay, it has to get past that partner too, so nothing else below `fallback` is left to try.
type Spot { offset: Int = 0, fallback: Int = 0 }

// An offset, and how many times the search for it had to go back to an era.
pub data Climb { offset: Int, revisits: Int }

pub fn Layout.new(pipeline: Pipeline) -> Layout {
  claim result.buffers == pipeline.buffers, every offset in result.offsets { offset is none }

  spec buffers = pipeline.buffers
  starts = era_starts(pipeline)
  var items = pipeline.buffers.map(buffer => Item {
    size: buffer.size,
    first: buffer.first,
    last: buffer.last,
    alignment: buffer.alignment,
    first_era: starts.partition_point(step => step <= buffer.first) - 1,
    last_era: starts.partition_point(step => step <= buffer.last) - 1,
    partners: buffer.overwrites,
  })

  prove describe(items, buffers, starts.size)
  spec bare = items
  for output, buffer in pipeline.buffers {
    invariant differ_in_partners(items, bare)
    invariant every id, item in items {
      every other: Id {
        item.partners.has(other)
          == (buffers[id].overwrites.has(other)
            or (other < output and buffers[other].overwrites.has(id)))
      }
    }

    spec before = items
    for seen, input in buffer.overwrites {
      invariant differ_in_partners(items, bare)
      invariant every id, item in items {
        every other: Id {
          item.partners.has(other)
            == (before[id].partners.has(other)
              or (other == output and buffer.overwrites[..seen].has(id)))
        }
      }

      items[input].partners.push(output)
    }
  }

  spec unsorted = items
  for done, edit item in items {
    invariant differ_in_partners(items, bare)
    invariant every id in 0..done { items[id].partners.is_sorted() }
    invariant every id in 0..items.size {
      every other: Id {
        items[id].partners.has(other) == unsorted[id].partners.has(other)
      }
    }

    item.partners.sort()
  }

  prove describe(items, buffers, starts.size)
  prove list_partners(items, buffers)
  Layout {
    offsets: List.filled(items.size, none),
    eras: List.filled(starts.size, []),
    items,
    buffers: proof_only(pipeline.buffers),
  }
}

// Returns the first step of each era.
pub fn era_starts(pipeline: Pipeline) -> List<Step> {
  claim result.is_sorted()

  buffers = pipeline.buffers
  var starts = List<Step>(), next_era_at = 0
  for started, id in pipeline.by_first {
    invariant every step in starts {
      started > 0 and step <= buffers[pipeline.by_first[started - 1]].first
    }

    if started < next_era_at or pipeline.spans[id].from < started { continue }
    step = buffers[id].first
    inherited = started - pipeline.by_last.partition_point(other => buffers[other].last < step)
    starts.push(step)
    next_era_at = started + max(inherited, min_starts_per_era)
  }

  starts
}

// Returns the lowest aligned offset at which the buffer fits among those that are placed.
pub fn Layout.lowest_offset(self, id: Id) -> Int {
  claim placement.is_lowest_fit(@buffers, @offsets, id, result)

  @climb(id).offset
}

// The same, for a caller that counts its work.
pub fn Layout.climb(self, id: Id) -> Climb {
  claim placement.is_lowest_fit(@buffers, @offsets, id, result.offset)

  item = @items[id]
  if item.size == 0 { return Climb { offset: 0, revisits: 0 } }

  var scans = List<Scan>()
  for era in item.first_era..item.last_era + 1 {
    invariant scans.size == era - item.first_era

    scans.push(Scan { id, era })
  }

  // Getting past an obstacle in one era can run into another elsewhere.
  var spot = Spot {}, revisits = 0
  loop {
    invariant @is_reached(id, spot) and @are_up_to(scans, id, spot)

    before = spot.offset
    for done, edit scan in scans {
      invariant spot.offset >= before and @is_reached(id, spot)
      invariant @are_up_to(scans, id, spot)
      invariant if spot.offset == before {
        every era in item.first_era..item.first_era + done {
          are_clear(@buffers, id, @eras[era], spot.offset)
        }
      }

      spot = @pass_obstacles(edit scan, spot, item.alignment)
    }

    if spot.offset == before {
      proof a_clear_offset_fits(self, id, spot.offset)
      return Climb { offset: spot.offset, revisits }
    }

    revisits += scans.size
  }
}

// Returns the lowest aligned spot, at or above `from`, that's clear of the era's buffers. The slots
// that it has passed can't be in the way of any later spot, so each is only passed once.
fn Layout.pass_obstacles(self, edit scan: Scan, from: Spot, alignment: Int) -> Spot {
  proved require scan.id < @items.size and @items[scan.id].size > 0 and @is_reached(scan.id, from)
  proved require alignment == @items[scan.id].alignment and @is_up_to(scan, from)
  claim scan.id == old scan.id and scan.era == old scan.era and @is_up_to(scan, result)
  claim follows(result, from) and result.offset % alignment == 0 and @is_reached(scan.id, result)
  claim are_clear(@buffers, scan.id, @eras[scan.era], result.offset)

  item = @items[scan.id]
  slots = @eras[scan.era]
  has_partners = not item.partners.is_empty()
  var offset = from.offset, fallback = from.fallback, at = scan.next
  while at < slots.size {
    invariant follows(Spot { offset, fallback }, from)
    invariant @is_reached(scan.id, Spot { offset, fallback })
    invariant are_passed(@buffers, scan.id, slots[..at], Spot { offset, fallback })

    slot = slots[at]

    // Aligning takes a division, so it waits until there's a gap that might do.
    if slot.start - item.size >= offset {
      offset = offset.round_up(alignment)
      if slot.start - item.size >= offset { break }
    }

    at += 1
    if has_partners
        and (slot.start == offset or slot.start >= max(offset, fallback))
        and item.is_partner(slot)
        and slot.start % alignment == 0 {
      offset = slot.start
      fallback = max(fallback, slot.end)
      continue
    }

    // Whether two buffers share a step is too hard to predict for a branch.
    shares_a_step = (slot.first <= item.last) & (item.first <= slot.last)

    end = slot.end * Int(shares_a_step)
    offset = if end > offset { max(end, fallback) } else { offset }
  }

  scan.next = at
  Spot { offset: offset.round_up(alignment), fallback }
}

pub fn Item.is_partner(self, slot: Slot) -> Bool {
  proved require @partners.is_sorted()
  claim result == ((slot.last == @first or slot.first == @last) and @partners.has(slot.id))

  (slot.last == @first or slot.first == @last)
    and @partners.get(@partners.partition_point(id => id < slot.id)) == slot.id
}

pub fn Layout.place(edit self, id: Id, offset: ByteCount) {
  require @offsets[id] is none
  claim @buffers == old @buffers and @offsets == (old @offsets).with_item_at(id, offset)

  @offsets[id] = offset
  item = @items[id]
  if item.size == 0 { return }

  slot = Slot { start: offset, end: offset + item.size, first: item.first, last: item.last, id }
  for era in item.first_era..item.last_era + 1 {
    invariant every other, slots in @eras {
      if item.first_era <= other < era {
        list_era(@items, @offsets, other, slots)
      } else {
        slots == (old @eras)[other]
      }
    }

    edit slots = @eras[era]
    at = slots.partition_point(other => other.start <= offset)
    proof a_slot_is_added(@items, old @offsets, era, slots, at, slot)
    slots.insert(at, slot)
  }
}

pub fn Layout.remove(edit self, id: Id) {
  claim @buffers == old @buffers and @offsets == (old @offsets).with_item_at(id, none)

  start = @slot(id).start
  @offsets[id] = none
  item = @items[id]
  if item.size == 0 { return }

  for era in item.first_era..item.last_era + 1 {
    edit slots = @eras[era]
    var at = slots.partition_point(other => other.start < start)
    while slots[at].id != id { at += 1 }
    proof a_slot_is_removed(@items, old @offsets, era, slots, at)
    slots.remove(at)
  }
}

pub fn Layout.slot(self, id: Id) -> Slot {
  start = @offsets[id] else panic("the buffer has been placed")
  item = @items[id]
  Slot { start, end: start + item.size, first: item.first, last: item.last, id }
}

// Returns the placed buffers that have bytes and share a step with this one, which may be among
// them.
pub fn Layout.alive_with(self, id: Id) -> List<Slot> {
  item = @items[id]
  var found = List<Slot>()
  for era in item.first_era..=item.last_era {
    for slot in @eras[era] {
      if slot.first > item.last or slot.last < item.first { continue }
      is_new = era == item.first_era or era == @items[slot.id].first_era
      if is_new { found.push(slot) }
    }
  }

  found
}

// The most slots that `lowest_offset` or `alive_with` looks at for this buffer.
pub fn Layout.slots_to_scan(self, id: Id) -> Int {
  @eras[@items[id].first_era..=@items[id].last_era].sum(slots => slots.size)
}

pub fn Layout.plan(self) -> Plan {
  claim placement.is_plan_of(@buffers, @offsets, result)

  var offsets = List<ByteCount>(), size: ByteCount = 0
  for id in 0..@items.size {
    slot = @slot(id)
    offsets.push(slot.start)
    size = max(size, slot.end)
  }

  Plan { offsets, size }
}
