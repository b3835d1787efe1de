// Parses a line into a request. README.md lists the commands.
import ./refusal { Refusal }

pub type Request = keys

pub fn parse(line: [u8]) -> Request {
  text = line.utf8() else fail Refusal.unknown
  match text.words().list() {
    ["KEYS"] => :keys
    [word, ..] if is_command(word) => fail Refusal.arguments
    else => fail Refusal.unknown
  }
}

fn is_command(word: Str) -> Bool { word is "KEYS" }
