// Finds pinned buffers that break the rule on overlap, whatever is done with the others.
import ./pipeline { Buffer, Id, Step }

// `later` and `earlier` go by the list's order, and `step` is the first at which both are alive.
pub data Overlap { later: Id, earlier: Id, step: Step }

// The bytes and the steps that a pinned buffer takes.
data Pinned { id: Id, start: Int, end: Int, first: Step, last: Step }

// Only compares buffers that share a step, so a long pipeline doesn't take quadratic time.
pub fn find_overlap(buffers: [Buffer]) -> Overlap? {
  var pinned = List<Pinned>()
  for id, buffer in buffers {
    start = buffer.pin else continue
    pinned.push(Pinned {
      id,
      start,
      end: start + buffer.size,
      first: buffer.first,
      last: buffer.last,
    })
  }

  pinned.sort_by_int(one => one.first)
  for rank, a in pinned {
    for b in pinned[rank + 1..] {
      if b.first > a.last { break }
      if min(a.end, b.end) <= max(a.start, b.start) { continue }
      if a.start == b.start and are_partners(buffers, a.id, b.id) { continue }
      return Overlap { later: max(a.id, b.id), earlier: min(a.id, b.id), step: b.first }
    }
  }

  none
}

fn are_partners(buffers: [Buffer], a: Id, b: Id) -> Bool {
  buffers[a].overwrites.has(b) or buffers[b].overwrites.has(a)
}
