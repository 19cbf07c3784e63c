// What a Layout's lists hold.
part of layout

spec fn describe(items: [Item], buffers: [Buffer], era_count: Int) -> Bool {
  items.size == buffers.size
    and (every id, item in items {
      is_like(item, buffers[id]) and item.first_era <= item.last_era < era_count
    })
    and (every a in items {
      every b in items { a.first > b.last or a.first_era <= b.last_era }
    })
}

spec fn is_like(item: Item, buffer: Buffer) -> Bool {
  item.size == buffer.size
    and item.first == buffer.first
    and item.last == buffer.last
    and item.alignment == buffer.alignment
}

spec fn list_partners(items: [Item], buffers: [Buffer]) -> Bool {
  items.size == buffers.size and every id, item in items {
    item.partners.is_sorted()
      and (every other in item.partners {
        other < items.size and meet(buffers[id], buffers[other])
      })
      and (every other in 0..items.size {
        item.partners.has(other) == placement.are_partners(buffers, id, other)
      })
  }
}

spec fn meet(a: Buffer, b: Buffer) -> Bool { a.first == b.last or a.last == b.first }

spec fn is_in_era(item: Item, era: Int) -> Bool {
  item.size > 0 and item.first_era <= era <= item.last_era
}

spec fn is_current(items: [Item], offsets: [ByteCount?], slot: Slot) -> Bool {
  slot.id < items.size
    and offsets.get(slot.id) == some(some(slot.start))
    and slot.end == slot.start + items[slot.id].size
    and slot.first == items[slot.id].first
    and slot.last == items[slot.id].last
}

// The slots are those of the era's placed buffers, each once, by offset.
spec fn list_era(items: [Item], offsets: [ByteCount?], era: Int, slots: [Slot]) -> Bool {
  offsets.size == items.size
    and (every slot in slots {
      is_current(items, offsets, slot) and is_in_era(items[slot.id], era)
    })
    and (every id, item in items {
      if offsets[id] is not none and is_in_era(item, era) {
        any slot in slots { slot.id == id }
      }
    })
    and every later in 0..slots.size {
      every at in 0..later {
        slots[at].start <= slots[later].start and slots[at].id != slots[later].id
      }
    }
}

// The buffer fits nowhere below the spot, or between it and its fallback.
spec fn Layout.is_reached(self, id: Int, spot: Spot) -> Bool {
  spot.offset >= 0
    and placement.none_fits(@buffers, @offsets, id, 0, spot.offset)
    and placement.none_fits(@buffers, @offsets, id, spot.offset + 1, spot.fallback)
    and (spot.fallback <= spot.offset or spot.offset % @items[id].alignment == 0)
}

// A search either stays at an offset, or goes on to its fallback or higher.
spec fn follows(later: Spot, earlier: Spot) -> Bool {
  later.fallback >= earlier.fallback
    and (later.offset == earlier.offset or later.offset >= max(earlier.offset, earlier.fallback))
}

// None of these slots is in the way at this spot, or at any that follows it.
spec fn are_passed(buffers: [Buffer], id: Int, slots: [Slot], spot: Spot) -> Bool {
  every slot in slots {
    slot.end <= spot.offset
      or not placement.share_a_step(buffers[id], buffers[slot.id])
      or (is_shared(buffers, id, slot, spot.offset) and slot.end <= spot.fallback)
  }
}

spec fn are_clear(buffers: [Buffer], id: Int, slots: [Slot], offset: Int) -> Bool {
  every slot in slots {
    slot.end <= offset
      or slot.start >= offset + buffers[id].size
      or not placement.share_a_step(buffers[id], buffers[slot.id])
      or is_shared(buffers, id, slot, offset)
  }
}

spec fn is_shared(buffers: [Buffer], id: Int, slot: Slot, offset: Int) -> Bool {
  slot.start == offset and placement.are_partners(buffers, id, slot.id)
}

spec fn differ_in_partners(items: [Item], bare: [Item]) -> Bool {
  items.size == bare.size
    and every id, item in items { item == Item { ..bare[id], partners: item.partners } }
}

proof fn a_slot_is_added(
  items: [Item],
  offsets: [ByteCount?],
  era: Int,
  slots: [Slot],
  at: Int,
  slot: Slot,
) {
  require list_era(items, offsets, era, slots), slot.id < items.size, offsets[slot.id] is none

  spec after = offsets.with_item_at(slot.id, slot.start)

  require is_current(items, after, slot), is_in_era(items[slot.id], era)
  require 0 <= at <= slots.size,
    every position, other in slots { (position < at) == (other.start <= slot.start) }

  claim list_era(items, after, era, slots[..at] + [slot] + slots[at..])
}

proof fn a_slot_is_removed(items: [Item], offsets: [ByteCount?], era: Int, slots: [Slot], at: Int) {
  require list_era(items, offsets, era, slots), 0 <= at < slots.size
  claim list_era(items, offsets.with_item_at(slots[at].id, none), era, slots.without(at))
}

spec fn Layout.is_up_to(self, scan: Scan, spot: Spot) -> Bool {
  scan.era < @eras.size
    and scan.next <= @eras[scan.era].size
    and are_passed(@buffers, scan.id, @eras[scan.era][..scan.next], spot)
}

// There's a scan for each of the buffer's eras.
spec fn Layout.are_up_to(self, scans: [Scan], id: Int, spot: Spot) -> Bool {
  scans.size == @items[id].last_era + 1 - @items[id].first_era and every at, scan in scans {
    scan.id == id and scan.era == @items[id].first_era + at and @is_up_to(scan, spot)
  }
}

// Two buffers that share a step share an era.
proof fn a_clear_offset_fits(layout: Layout, id: Id, offset: Int) {
  require id < layout.items.size

  spec item = layout.items[id]
  spec buffers = layout.buffers

  require offset % item.alignment == 0
  require every era in item.first_era..item.last_era + 1 {
    are_clear(buffers, id, layout.eras[era], offset)
  }

  claim placement.fits(buffers, layout.offsets, id, offset)

  prove every other in 0..buffers.size {
    not placement.is_in_the_way(buffers, layout.offsets, id, offset, other)
  } by {
    if placement.is_in_the_way(buffers, layout.offsets, id, offset, other) {
      era = max(item.first_era, layout.items[other].first_era)
      prove era <= item.last_era and is_in_era(layout.items[other], era)
    }
  }
}
