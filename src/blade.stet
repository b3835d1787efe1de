// The blade of the ink fountain, and the row of keys that hold it open. Only this module can
// move a key.
import ./refusal { Refusal }

pub const max_keys = 64
pub const fully_open = 1000

pub type KeyCount = Int where 1 <= it <= max_keys
pub type Opening = Int where 0 <= it <= fully_open
pub type Bend = Int where 1 <= it <= fully_open

pub data Key { opening: Opening = 0, is_locked: Bool = false }

pub type Blade { pub readonly keys: List<Key>, pub readonly bend: Bend }
  // Neighboring keys never differ by more than the blade can bend.
  claim every i in 1..@keys.size { -@bend <= @keys[i].opening - @keys[i - 1].opening <= @bend }
  // A locked key never moves.
  claim every method { keeps_locked_keys(old @keys, @keys) }

pub spec fn keeps_locked_keys(before: [Key], after: [Key]) -> Bool {
  after.size == before.size and every i in 0..before.size {
    if before[i].is_locked { after[i].opening == before[i].opening }
  }
}

pub spec fn has_same_locks(before: [Key], after: [Key]) -> Bool {
  after.size == before.size
    and every i in 0..before.size { after[i].is_locked == before[i].is_locked }
}

pub spec fn only_moves_free_keys(before: Blade, after: Blade) -> Bool {
  keeps_locked_keys(before.keys, after.keys)
    and has_same_locks(before.keys, after.keys)
    and after.bend == before.bend
}

pub spec fn has_moved(before: [Key], after: [Key]) -> Bool {
  after.size != before.size or any i in 0..before.size { after[i].opening != before[i].opening }
}

// Only that key's lock may differ, and it's now as was asked.
pub spec fn sets_one_lock(before: [Key], after: [Key], key: Size, is_locked: Bool) -> Bool {
  after.size == before.size and every i in 0..before.size {
    after[i].opening == before[i].opening
      and after[i].is_locked == if i == key { is_locked } else { before[i].is_locked }
  }
}

// The blade can bend far enough to reach that opening from every locked key.
pub spec fn can_reach(blade: Blade, key: Size, opening: Opening) -> Bool {
  key < blade.keys.size and every i, each in blade.keys {
    if each.is_locked {
      (each.opening - opening).abs() <= (i - key).abs() * blade.bend
    }
  }
}

// A key only moves if the blade can't bend from that opening to where it was, and then it's left
// with the blade taut, on the side that it came from.
pub spec fn only_drags(before: Blade, after: Blade, key: Size, opening: Opening) -> Bool {
  after.keys.size == before.keys.size and every i in 0..before.keys.size {
    (was, now, reach) =
      (before.keys[i].opening, after.keys[i].opening, (i - key).abs() * before.bend)
    now == was or was < now == opening - reach or was > now == opening + reach
  }
}

// Every key starts shut and unlocked.
pub fn Blade.new(key_count: KeyCount, bend: Bend) -> Blade {
  Blade { keys: List.filled(key_count, Key {}), bend }
}

pub fn Blade.key_count(self) -> KeyCount { @keys.size }

pub fn Blade.openings(self) -> List<Opening> { @keys.map(key => key.opening) }

pub fn Blade.locked_keys(self) -> List<Size> {
  var locked = List<Size>()
  for i, key in @keys {
    if key.is_locked { locked.push(i) }
  }

  locked
}

// Returns a copy with the same openings, and no locks.
pub fn Blade.unlocked(self) -> Blade {
  Blade { keys: @keys.map(key => Key { ..key, is_locked: false }), bend: @bend }
}

pub fn Blade.keys_moved_since(self, earlier: Blade) -> Size {
  require earlier.keys.size == @keys.size

  var count: Size = 0
  for i, key in @keys {
    if key.opening != earlier.keys[i].opening { count += 1 }
  }

  count
}

pub fn Blade.set_lock(edit self, key: Size, is_locked: Bool) {
  claim succeeds == (key < old @keys.size)
  claim if succeeds { @keys[key].is_locked == is_locked }
  claim every i in 0..@keys.size {
    @keys[i].opening == old @keys[i].opening and (i == key or @keys[i] == old @keys[i])
  }

  if key >= @keys.size { fail Refusal.no_such_key }
  @keys[key].is_locked = is_locked
}

// Sets one key by hand. The blade drags the others along, no further than it has to.
pub fn Blade.set(edit self, key: Size, opening: Opening) {
  claim succeeds == can_reach(old self, key, opening)
  claim if succeeds { key < @keys.size and @keys[key].opening == opening }
  claim if succeeds { only_drags(old self, self, key, opening) }
  claim if fails { @keys == old @keys }
  claim has_same_locks(old @keys, @keys)

  if key >= @keys.size { fail Refusal.no_such_key }
  var dragged = List<Key>()
  for i, each in @keys {
    moved = drag(each.opening, opening, (i - key).abs() * @bend)
    if each.is_locked and moved != each.opening { fail Refusal.locked }
    dragged.push(Key { ..each, opening: moved })
  }

  @keys = dragged
}

// Moves the keys from `first` through `last` by the same number of steps, if the blade allows it.
pub fn Blade.shift(edit self, first: Size, last: Size, steps: Int) -> Bool {
  require first <= last < @keys.size and -fully_open <= steps <= fully_open
  claim has_same_locks(old @keys, @keys)
  claim result or self == old self

  can_move =
    @keys[first..=last].all(key => { not key.is_locked and 0 <= key.opening + steps <= fully_open })
  if not can_move { return false }
  if first > 0 and (@keys[first].opening + steps - @keys[first - 1].opening).abs() > @bend {
    return false
  }

  if @keys.get(last + 1) is some(next)
      and (@keys[last].opening + steps - next.opening).abs() > @bend {
    return false
  }

  for i in first..last + 1 { @keys[i].opening += steps }

  true
}

// Returns how much more the blade can bend between this key and the one before it.
pub fn Blade.slack_before(self, key: Size) -> Int {
  @bend - (@keys[key].opening - @keys[key - 1].opening).abs()
}

// Returns the opening nearest to `from` that's within `slack` of `to`.
fn drag(from: Opening, to: Opening, slack: Size) -> Opening { from.clamp(to - slack, to + slack) }
