// Values in numbered slots, each of which is reused once nothing holds it.

pub type Pool<T> { pub readonly entries: List<Entry<T>>, vacant: List<Size> }
  claim every slot in @vacant { slot < @entries.size and @entries[slot].holds == 0 }
  claim every j in 0..@vacant.size {
    every i in 0..j { @vacant[i] != @vacant[j] }
  }

pub data Entry<T> { value: T, holds: Size }

pub spec fn Pool.holds(self, slot: Size) -> Int { @entries.get(slot)?.holds else 0 }

pub fn Pool.new<T>() -> Pool<T> { Pool { entries: [], vacant: [] } }

// Returns how many slots are held.
pub fn Pool.size(self) -> Int { @entries.size - @vacant.size }

// Returns the value's slot, which the caller holds.
pub fn Pool.add(edit self, take value: T) -> Size {
  // A slot that anything still holds is never given out again.
  claim (old self).holds(result) == 0 and @holds(result) == 1

  slot = @vacant.pop() else {
    @entries.push(Entry { value, holds: 1 })
    return @entries.size - 1
  }

  @entries[slot] = Entry { value, holds: 1 }
  slot
}

pub fn Pool.at(self, slot: Size) -> edit T { @entries[slot].value }

pub fn Pool.hold(edit self, slot: Size) {
  if @entries[slot].holds == 0 { panic("a vacant slot can't be held") }
  @entries[slot].holds += 1
}

// Returns true if that was the last hold. The value can still be used until the next `add`.
pub fn Pool.release(edit self, slot: Size) -> Bool {
  @entries[slot].holds -= 1
  if @entries[slot].holds > 0 { return false }
  @vacant.push(slot)
  true
}

test "a slot is reused only after its last hold has gone" {
  var pool = Pool.new<Int>()
  first = pool.add(10)
  pool.hold(first)
  expect not pool.release(first)
  second = pool.add(20)
  expect second != first and pool.size() == 2
  expect pool.release(first)
  expect pool.at(first) == 10 and pool.size() == 1
  expect pool.add(30) == first
  expect pool.at(first) == 30 and pool.at(second) == 20
}
