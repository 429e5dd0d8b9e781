import ./memory { Field }
import ./samples { memory_of, record_of }

const intended = record_of(1001, 0b0101)

// The serial number is whole, and the calibration has only these bits so far.
fn half_written(calibration_bits: u64) -> Slot {
  Slot { serial: Field.of(1001), calibration: Field { bits: calibration_bits } }
}

fn steps_from(memory: Memory, record: Record) -> List<Memory> {
  var steps = List<Memory>(), now = memory
  while next_step(now, record) is some(next) {
    steps.push(next)
    now = next
  }

  steps
}

test "a blank board gets the record, and then the mark" {
  finished = Slot.finished(intended)
  expect decide(Memory {}, intended) == :complete(0)
  expect steps_from(Memory {}, intended)
    == [memory_of([Slot { ..finished, is_marked_valid: false }]), memory_of([finished])]
}

test "a finished board is left alone" {
  memory = memory_of([Slot.finished(intended)])
  expect decide(memory, intended) == :keep(0)
  expect next_step(memory, intended) is none
}

test "a newer calibration completes the slot if it has every bit that's there" {
  memory = memory_of([half_written(0b0001)])
  expect decide(memory, intended) == :complete(0)
  expect decide(memory, record_of(1001, 0b0011)) == :complete(0)
  expect decide(memory, record_of(1001, 0b0110)) == :supersede(0, 1)
}

test "a whole record can't take a calibration that only adds bits, since its inverse loses them" {
  expect decide(memory_of([Slot.finished(intended)]), record_of(1001, 0b0111)) == :supersede(0, 1)
}

test "a stray validity mark doesn't spoil a slot" {
  expect steps_from(memory_of([Slot { is_marked_valid: true }]), intended)
    == [memory_of([Slot.finished(intended)])]
}

test "a spare that holds another record is never presented on the way past it" {
  memory = memory_of([half_written(0b1000), Slot.finished(record_of(7, 7))])
  expect decide(memory, intended) == :supersede(0, 2)
  expect steps_from(memory, intended).map(step => step.identity())
    == [none, none, none, Identity { slot: 2, record: intended }]
}

test "a board with no usable slot is rejected, and nothing else is written" {
  memory = memory_of([each(half_written(0b1000), Slot { is_cancelled: true }); slot_count])
  expect decide(memory, intended) == :reject
  expect steps_from(memory, intended) == [Memory { ..memory, is_rejected: true }]
}

test "a rejected board stays rejected, even with blank slots" {
  expect decide(Memory { is_rejected: true }, intended) == :reject
  expect next_step(Memory { is_rejected: true }, intended) is none
}

// Numbers of two bits, so that a slot often fits the record and often doesn't.
type Tiny = u64 where it <= 3
type Contents = finished(Tiny) | partial(Tiny, Tiny, Bool) | cancelled

fn slot_with(contents: Contents) -> Slot {
  match contents {
    :finished(calibration) => Slot.finished(record_of(1001, calibration))
    :partial(bits, inverse, is_marked_valid) => {
      Slot { calibration: Field { bits, inverse }, is_marked_valid }
    }
    :cancelled => Slot { is_cancelled: true }
  }
}

test "the steps end as the decision says" (slots: [Contents; slot_count], wanted: Tiny) {
  memory = memory_of(slots.map(slot_with))
  record = record_of(1001, wanted)
  steps = steps_from(memory, record)
  end = steps.last() else memory

  expect steps.size <= slot_count + 1
  match decide(memory, record) {
    :keep(_) => expect steps.is_empty()
    :complete(slot) | :supersede(_, slot) => expect end.identity() == Identity { slot, record }
    :reject => expect end.is_rejected
  }
}
