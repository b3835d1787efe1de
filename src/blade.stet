// The blade of the ink fountain, and the row of keys that hold it open.

pub const max_keys = 64
pub const fully_open = 1000

pub type KeyCount = Int where 1 <= it <= max_keys
pub type Opening = Int where 0 <= it <= fully_open
pub type Bend = Int where 1 <= it <= fully_open

pub data Key { opening: Opening = 0, is_locked: Bool = false }

pub type Blade { pub readonly keys: List<Key>, pub readonly bend: Bend }
  // Neighboring keys never differ by more than the blade can bend.
  claim every i in 1..@keys.size { -@bend <= @keys[i].opening - @keys[i - 1].opening <= @bend }

// Every key starts shut and unlocked.
pub fn Blade.new(key_count: KeyCount, bend: Bend) -> Blade {
  Blade { keys: List.filled(key_count, Key {}), bend }
}
