// The changes that have been made so far, in order. None can be made twice.

pub type Made { pub readonly changes: List<Size> = [], pub readonly is_made: List<Bool> }
  claim every change in @changes { @is_made.get(change) == some(true) }
  claim is_distinct(@changes)

pub spec fn is_distinct(changes: [Size]) -> Bool {
  every later in 0..changes.size {
    every sooner in 0..later { changes[sooner] != changes[later] }
  }
}

pub fn Made.new(log_size: Size) -> Made { Made { is_made: List.filled(log_size, false) } }

pub fn Made.add(edit self, change: Size) {
  require not @is_made[change]
  claim @changes == old @changes + [change] and @is_made.size == old @is_made.size

  @is_made[change] = true
  @changes.push(change)
}

// Takes back all but the first `count`.
pub fn Made.keep(edit self, count: Size) {
  require count <= @changes.size
  claim @changes == (old @changes)[..count] and @is_made.size == old @is_made.size

  for change in @changes[count..] { @is_made[change] = false }

  @changes.truncate(count)
}
