// Parses a line into a request. README.md lists the commands.
import ./blade { Opening }
import ./refusal { Refusal }

pub type Request = keys | set(key: Size, opening: Opening) | set_lock(key: Size, is_locked: Bool)

pub fn parse(line: [u8]) -> Request {
  text = line.utf8() else fail Refusal.unknown
  match text.words().list() {
    ["KEYS"] => :keys
    ["SET", key, opening] => :set(parse_position(key), parse_opening(opening))
    ["LOCK", key] => :set_lock(parse_position(key), true)
    ["UNLOCK", key] => :set_lock(parse_position(key), false)
    [word, ..] if is_command(word) => fail Refusal.arguments
    else => fail Refusal.unknown
  }
}

fn is_command(word: Str) -> Bool { word is "KEYS" | "SET" | "LOCK" | "UNLOCK" }

fn parse_number(word: Str) -> Int { word.parse_digits(10) else fail Refusal.bad_value }

// Clients count from 1, and the code counts from 0.
fn parse_position(word: Str) -> Size { Size.of(parse_number(word) - 1) else fail Refusal.bad_value }

fn parse_opening(word: Str) -> Opening {
  Opening.of(parse_number(word)) else fail Refusal.bad_value
}
