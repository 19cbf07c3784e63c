// A plan that's being built. It finds the lowest offset at which a buffer fits.
//
// Time is cut into eras, and each era lists the placed buffers that are alive in it, by offset. An
// era lasts until as many buffers have started in it as it inherited. So the lists take linear
// space in all, and a buffer is compared with about as many others as are alive beside it.
import ./pipeline { Buffer, ByteCount, Id, Pipeline, Step }
import ./plan { Plan }

// A shorter era would cost more to visit than it saves.
const min_starts_per_era = 16

// What placing a buffer needs to know about it.
pub data Item {
  size: ByteCount,
  first: Step,
  last: Step,
  alignment: pipeline.Alignment,
  first_era: Size,
  last_era: Size,
  partners: List<Id>,  // The buffers that it may overwrite or be overwritten by, sorted.
}

// The bytes and the steps that a placed buffer takes.
pub data Slot { start: ByteCount, end: ByteCount, first: Step, last: Step, id: Id }

pub type Layout {
  pub readonly items: List<Item>,
  pub readonly offsets: List<ByteCount?>,
  eras: List<List<Slot>>,
}

// How far a search has got through one era, for one buffer.
type Scan { id: Id, era: Size, next: Size = 0 }

pub fn Layout.new(pipeline: Pipeline) -> Layout {
  starts = era_starts(pipeline)
  var items = pipeline.buffers.map(buffer => Item {
    size: buffer.size,
    first: buffer.first,
    last: buffer.last,
    alignment: buffer.alignment,
    first_era: starts.partition_point(step => step <= buffer.first) - 1,
    last_era: starts.partition_point(step => step <= buffer.last) - 1,
    partners: buffer.overwrites,
  })

  for output, buffer in pipeline.buffers {
    for input in buffer.overwrites { items[input].partners.push(output) }
  }

  for edit item in items { item.partners.sort() }
  Layout { offsets: List.filled(items.size, none), eras: List.filled(starts.size, []), items }
}

// Returns the first step of each era.
pub fn era_starts(pipeline: Pipeline) -> List<Step> {
  buffers = pipeline.buffers
  var starts = List<Step>(), next_era_at = 0
  for started, id in pipeline.by_first {
    if started < next_era_at or pipeline.spans[id].from < started { continue }
    step = buffers[id].first
    inherited = started - pipeline.by_last.partition_point(other => buffers[other].last < step)
    starts.push(step)
    next_era_at = started + max(inherited, min_starts_per_era)
  }

  starts
}

// Returns the lowest aligned offset at which the buffer fits among those that are placed.
pub fn Layout.lowest_offset(self, id: Id) -> Int {
  item = @items[id]
  if item.size == 0 { return 0 }

  var scans = List<Scan>()
  for era in item.first_era..=item.last_era { scans.push(Scan { id, era }) }

  // Getting past an obstacle in one era can run into another elsewhere.
  var offset = 0
  loop {
    before = offset
    for edit scan in scans { offset = @pass_strangers(edit scan, offset, item.alignment) }
    offset = @pass_partners(item, offset, item.alignment)
    if offset == before { return offset }
  }
}

// Returns the lowest aligned offset, at or above `from`, that's clear of the era's buffers, apart
// from partners. The slots that it has passed can't be in the way of any higher offset.
fn Layout.pass_strangers(self, edit scan: Scan, from: Int, alignment: Int) -> Int {
  item = @items[scan.id]
  slots = @eras[scan.era]
  has_partners = not item.partners.is_empty()
  var offset = from, at = scan.next
  while at < slots.size {
    slot = slots[at]

    // Aligning takes a division, so it waits until there's a gap that might do.
    if slot.start - item.size >= offset {
      offset = offset.round_up(alignment)
      if slot.start - item.size >= offset { break }
    }

    at += 1
    if has_partners and item.is_partner(slot) { continue }

    // Whether two buffers share a step is too hard to predict for a branch.
    shares_a_step = (slot.first <= item.last) & (item.first <= slot.last)
    offset = max(offset, slot.end * Int(shares_a_step))
  }

  scan.next = at
  offset.round_up(alignment)
}

fn Item.is_partner(self, slot: Slot) -> Bool {
  (slot.last == @first or slot.first == @last)
    and @partners.get(@partners.partition_point(id => id < slot.id)) == slot.id
}

// Moves the offset up for each partner that the item would overlap at a different offset.
fn Layout.pass_partners(self, item: Item, from: Int, alignment: Int) -> Int {
  var offset = from
  for partner in item.partners {
    start = @offsets[partner] else continue
    end = start + @items[partner].size
    if max(start, offset) >= min(end, offset + item.size) { continue }
    offset = if start >= offset and start % alignment == 0 {
      start
    } else {
      end.round_up(alignment)
    }
  }

  offset
}

pub fn Layout.place(edit self, id: Id, offset: ByteCount) {
  require @offsets[id] is none

  @offsets[id] = offset
  item = @items[id]
  if item.size == 0 { return }

  slot = @slot(id)
  for edit slots in @eras[item.first_era..=item.last_era] {
    slots.insert(slots.partition_point(other => other.start <= offset), slot)
  }
}

pub fn Layout.remove(edit self, id: Id) {
  start = @slot(id).start
  @offsets[id] = none
  item = @items[id]
  if item.size == 0 { return }

  for edit slots in @eras[item.first_era..=item.last_era] {
    var at = slots.partition_point(other => other.start < start)
    while slots[at].id != id { at += 1 }
    slots.remove(at)
  }
}

pub fn Layout.slot(self, id: Id) -> Slot {
  start = @offsets[id] else panic("the buffer has been placed")
  item = @items[id]
  Slot { start, end: start + item.size, first: item.first, last: item.last, id }
}

// Returns the placed buffers that have bytes and share a step with this one, which may be among
// them.
pub fn Layout.alive_with(self, id: Id) -> List<Slot> {
  item = @items[id]
  var found = List<Slot>()
  for era in item.first_era..=item.last_era {
    for slot in @eras[era] {
      if slot.first > item.last or slot.last < item.first { continue }
      is_new = era == item.first_era or era == @items[slot.id].first_era
      if is_new { found.push(slot) }
    }
  }

  found
}

// The most slots that `lowest_offset` or `alive_with` looks at for this buffer.
pub fn Layout.slots_to_scan(self, id: Id) -> Int {
  @eras[@items[id].first_era..=@items[id].last_era].sum(slots => slots.size)
}

pub fn Layout.plan(self) -> Plan {
  var offsets = List<ByteCount>(), size: ByteCount = 0
  for id in 0..@items.size {
    slot = @slot(id)
    offsets.push(slot.start)
    size = max(size, slot.end)
  }

  Plan { offsets, size }
}
