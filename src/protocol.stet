// Parses a line into a request. README.md lists the commands.
import ./blade { Opening }
import ./density { Density }
import ./inks { Inks }
import ./job { SheetCount }
import ./layout { RowCount }
import ./page { Name, Page, Percent, Target, Tolerance }
import ./refusal { Refusal }

pub type Request =
  | keys
  | set(ink: Size, key: Size, opening: Opening)
  | set_lock(ink: Size, key: Size, is_locked: Bool)
  | service(ink: Size, key: Size)
  | job(name: Name, ordered: SheetCount, rows: RowCount)
  | page(ink: Size, page: Page)
  | preset
  | cancel(job: Name)
  | run(job: Name, sheets: SheetCount)
  | retarget(job: Name, ink: Size, page: Name, target: Target, tolerance: Tolerance)
  | status
  | strips(job: Name)
  | conflicts(job: Name)

pub fn parse(line: [u8], inks: Inks) -> Request {
  text = line.utf8() else fail Refusal.unknown
  all_words = text.words().list()
  command = all_words.first() else fail Refusal.unknown
  words = all_words[1..]
  match command {
    "KEYS" => without_arguments(:keys, words)
    "SET" => {
      (ink, [key, opening]) = split_ink(words, inks) else fail Refusal.arguments
      :set(ink, parse_position(key), parse_opening(opening))
    }
    "LOCK" | "UNLOCK" => {
      (ink, [key]) = split_ink(words, inks) else fail Refusal.arguments
      :set_lock(ink, parse_position(key), command == "LOCK")
    }
    "SERVICE" => {
      (ink, [key]) = split_ink(words, inks) else fail Refusal.arguments
      :service(ink, parse_position(key))
    }
    "JOB" => {
      [name, ordered, rows] = words else fail Refusal.arguments
      :job(parse_name(name), parse_sheets(ordered), parse_rows(rows))
    }
    "PAGE" => {
      (ink, arguments) = split_ink(words, inks)
      :page(ink, parse_page(arguments))
    }
    "PRESET" => without_arguments(:preset, words)
    "CANCEL" => :cancel(parse_lone_name(words))
    "RUN" => {
      [job, sheets] = words else fail Refusal.arguments
      :run(parse_name(job), parse_sheets(sheets))
    }
    "TARGET" => {
      (ink, [job, page, target, tolerance]) = split_ink(words, inks) else fail Refusal.arguments
      :retarget(
        parse_name(job),
        ink,
        parse_name(page),
        parse_target(target),
        parse_tolerance(tolerance),
      )
    }
    "STATUS" => without_arguments(:status, words)
    "STRIPS" => :strips(parse_lone_name(words))
    "CONFLICTS" => :conflicts(parse_lone_name(words))
    else => fail Refusal.unknown
  }
}

// Where inks have names, a command that acts on one ends with `ink=NAME`. Returns the ink's
// position, and the arguments before it.
fn split_ink(words: [Str], inks: Inks) -> (Size, [Str]) {
  if not inks.are_named() { return (0, words) }
  name = words.last()?.strip_prefix("ink=") else fail Refusal.arguments
  (inks.position_of(parse_name(name)), words[..words.size - 1])
}

fn without_arguments(take request: Request, words: [Str]) -> Request {
  if not words.is_empty() { fail Refusal.arguments }
  request
}

fn parse_lone_name(words: [Str]) -> Name {
  [name] = words else fail Refusal.arguments
  parse_name(name)
}

fn parse_page(words: [Str]) -> Page {
  [name, row, first_strip, target, tolerance, _, ..] = words else fail Refusal.arguments
  Page {
    name: parse_name(name),
    row: parse_position(row),
    first_strip: parse_position(first_strip),
    target: parse_target(target),
    tolerance: parse_tolerance(tolerance),
    coverage: words[5..].map(word => parse_percent(word)),
  }
}

fn valid<T>(take value: T?) -> T { value else fail Refusal.bad_value }

fn parse_number(word: Str) -> Int { valid(word.parse_digits(10)) }

// Clients count from 1, and the code counts from 0.
fn parse_position(word: Str) -> Size { valid(Size.of(parse_number(word) - 1)) }

fn parse_opening(word: Str) -> Opening { valid(Opening.of(parse_number(word))) }
fn parse_sheets(word: Str) -> SheetCount { valid(SheetCount.of(parse_number(word))) }
fn parse_rows(word: Str) -> RowCount { valid(RowCount.of(parse_number(word))) }
fn parse_percent(word: Str) -> Percent { valid(Percent.of(parse_number(word))) }
fn parse_name(word: Str) -> Name { valid(Name.of(word)) }
fn parse_target(word: Str) -> Target { valid(Target.of(valid(Density.read(word)))) }
fn parse_tolerance(word: Str) -> Tolerance { valid(Tolerance.of(valid(Density.read(word)))) }
