// The line of requests that are waiting for a member, in order of arrival and of deadline.

import sorted { SortedMap }

pub data Waiter { arrived_at: MonotonicTime, deadline: MonotonicTime }

// Waiters are numbered as they arrive, and no number is used twice.
pub type Line {
  by_arrival: SortedMap<Int, Waiter> = SortedMap.new(),
  by_deadline: SortedMap<(MonotonicTime, Int), ()> = SortedMap.new(),
  pub readonly next_number: Int = 0,
}
  claim @by_arrival.is_valid() and @by_deadline.is_valid()
  claim every entry in @by_arrival.entries() {
    entry.key < @next_number and @by_deadline.has((entry.value.deadline, entry.key))
  }
  claim every entry in @by_deadline.entries() {
    @by_arrival.get(entry.key.1) is some(waiter) and waiter.deadline == entry.key.0
  }

pub fn Line.new() -> Line { Line {} }

pub fn Line.size(self) -> Size { @by_arrival.size }

pub fn Line.get(self, number: Int) -> Waiter? { try @by_arrival.get(number) }

// Adds a waiter at the back, and returns its number.
pub fn Line.join(edit self, waiter: Waiter) -> Int {
  claim result == old @next_number and @next_number == result + 1
  claim (old self).get(result) is none and @get(result) == waiter
  claim @differs_only_in(result, old self)

  number = @next_number
  @next_number += 1
  _ = @by_arrival.put(number, waiter)
  _ = @by_deadline.put((waiter.deadline, number), ())
  number
}

// Removes a waiter from anywhere in the line. Returns false if it wasn't there.
pub fn Line.leave(edit self, number: Int) -> Bool {
  claim result == ((old self).get(number) is not none)
  claim @get(number) is none and @next_number == old @next_number
  claim @size() == (old self).size() - Int(result)
  claim @differs_only_in(number, old self)

  waiter = @by_arrival.remove(number) else return false
  _ = @by_deadline.remove((waiter.deadline, number))
  true
}

// Empties the line, and returns the waiters' numbers in order of arrival.
pub fn Line.dismiss_all(edit self) -> List<Int> {
  claim @next_number == old @next_number
  claim @size() == 0 and every number: Int { @get(number) is none }
  claim every number: Int { result.has(number) == ((old self).get(number) is not none) }
  claim every i in 1..result.size { result[i - 1] < result[i] }

  numbers = @by_arrival.keys()
  self = Line { next_number: @next_number }
  numbers
}

// Returns the waiter that arrived first, with its number.
pub fn Line.front(self) -> (Int, Waiter)? {
  claim if result is some((number, waiter)) { @get(number) == waiter }
  claim every other: Int {
    if @get(other) is not none { result is some((number, _)) and number <= other }
  }

  entry = try @by_arrival.first()
  (entry.key, entry.value)
}

// Returns the earliest deadline, with the number of the first waiter that has it.
pub fn Line.earliest_deadline(self) -> (MonotonicTime, Int)? {
  claim if result is some((deadline, number)) { @get(number)?.deadline == deadline }
  claim every other: Int {
    if @get(other) is some(waiter) {
      result is some((deadline, _)) and deadline <= waiter.deadline
    }
  }

  (try @by_deadline.first()).key
}

// Whether every waiter but one is as it was `before`.
pub spec fn Line.differs_only_in(self, number: Int, before: Line) -> Bool {
  every other: Int { other == number or @get(other) == before.get(other) }
}
