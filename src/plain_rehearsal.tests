// The plain version of rehearsal, which goes a byte at a time. It notes who wrote each one, so it
// agrees with the patterns for up to 256 buffers.
import ./pipeline { Buffer, Id, Step }
import ./plan { Plan }
import ./rehearsal { Damage }

// What happens in a step, in order. A step reads an input while its other outputs already exist.
type Phase = create | work_in_place | finish

type Access { step: Step, phase: Phase, is_write: Bool, id: Id, start: Int, end: Int }

// Returns how many bytes were read back intact.
pub fn run(buffers: [Buffer], plan: Plan, window: Size) -> Int fails Damage {
  accesses = schedule(buffers, plan)
  var intact_bytes = 0
  for start in 0..plan.size by window {
    intact_bytes += run_window(accesses, start, min(start + window, plan.size))
  }

  intact_bytes
}

fn schedule(buffers: [Buffer], plan: Plan) -> List<Access> {
  var accesses = List<Access>(), overwritten_bytes = List.filled(buffers.size, 0)
  for id, buffer in buffers {
    start = plan.offsets[id]
    write = Access {
      step: buffer.first,
      phase: :create,
      is_write: true,
      id,
      start,
      end: start + buffer.size,
    }

    input = plan.input_under(buffers, id) else {
      accesses.push(write)
      continue
    }

    // The bytes that the two share are read just before they're written.
    shared = min(buffer.size, buffers[input].size)
    overwritten_bytes[input] = shared
    in_place = Access { ..write, phase: :work_in_place }
    accesses.push(Access { ..in_place, is_write: false, id: input, end: start + shared })
    accesses.push(in_place)
  }

  for id, buffer in buffers {
    start = plan.offsets[id] + overwritten_bytes[id]
    end = plan.offsets[id] + buffer.size
    accesses.push(Access { step: buffer.last, phase: :finish, is_write: false, id, start, end })
  }

  accesses.sorted_by(access => (access.step, Int(access.phase)))
}

fn run_window(accesses: [Access], start: Int, end: Int) -> Int fails Damage {
  var writers: List<Id?> = List.filled(end - start, none), intact_bytes = 0
  for access in accesses {
    for address in max(access.start, start)..min(access.end, end) {
      if access.is_write {
        writers[address - start] = access.id
      } else if writers[address - start] == access.id {
        intact_bytes += 1
      } else {
        fail Damage { id: access.id, step: access.step, address }
      }
    }
  }

  intact_bytes
}
