// The words that the proofs about an index's slots use.
part of index

spec fn is_slot_count(count: Int) -> Bool {
  min_slots <= count <= 1 << 60 and u64(count).is_power_of_two()
}

// How many steps a search takes between two positions, going round the end if it has to.
spec fn steps(from: Int, to: Int, slot_count: Int) -> Int {
  if from <= to { to - from } else { to - from + slot_count }
}

// Whether a search that starts at `from` passes `position` before it comes to `to`.
spec fn is_between(from: Int, position: Int, to: Int) -> Bool {
  if from <= to { from <= position < to } else { from <= position or position < to }
}

// The search for an entry meets no empty slot on the way.
spec fn has_no_breaks(slots: [u64]) -> Bool {
  every at in 0..slots.size {
    every passed in 0..slots.size {
      if slots[at] != empty and is_between(start_of(slots[at], slots.size), passed, at) {
        slots[passed] != empty
      }
    }
  }
}

spec fn has_no_repeats(slots: [u64]) -> Bool {
  every i in 0..slots.size {
    every j in 0..slots.size { i == j or slots[i] == empty or slots[i] != slots[j] }
  }
}

spec fn is_searchable(slots: [u64]) -> Bool {
  is_slot_count(slots.size) and has_no_breaks(slots) and has_no_repeats(slots)
}

// Every search ends here, if it hasn't before.
spec fn an_empty_slot(slots: [u64]) -> Int {
  claim if slots.has(empty) { 0 <= result < slots.size and slots[result] == empty }

  slots.find(empty) else 0
}
