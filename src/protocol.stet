// Parses a line into a request. README.md lists the commands.
import ./blade { Opening }
import ./density { Density }
import ./inks { Inks }
import ./job { SheetCount }
import ./layout { RowCount }
import ./page { Name, Page, Percent, Target, Tolerance }
import ./refusal { Refusal }

pub type Request =
  | keys
  | set(ink: Size, key: Size, opening: Opening)
  | set_lock(ink: Size, key: Size, is_locked: Bool)
  | service(ink: Size, key: Size)
  | job(name: Name, ordered: SheetCount, rows: RowCount)
  | page(ink: Size, page: Page)
  | preset
  | cancel(job: Name)
  | run(job: Name, sheets: SheetCount)
  | retarget(job: Name, ink: Size, page: Name, target: Target, tolerance: Tolerance)
  | status
  | strips(job: Name)
  | conflicts(job: Name)

pub fn parse(line: [u8], inks: Inks) -> Request {
  text = line.utf8() else fail Refusal.unknown
  var words = text.words().list()
  ink = pop_ink(edit words, inks)
  match words {
    ["KEYS"] => :keys
    ["SET", key, opening] => :set(ink, parse_position(key), parse_opening(opening))
    ["LOCK", key] => :set_lock(ink, parse_position(key), true)
    ["UNLOCK", key] => :set_lock(ink, parse_position(key), false)
    ["SERVICE", key] => :service(ink, parse_position(key))
    ["JOB", name, ordered, rows] => :job(parse_name(name), parse_sheets(ordered), parse_rows(rows))
    ["PAGE", name, row, first_strip, target, tolerance, _, ..] => :page(ink, Page {
      name: parse_name(name),
      row: parse_position(row),
      first_strip: parse_position(first_strip),
      target: parse_target(target),
      tolerance: parse_tolerance(tolerance),
      coverage: words[6..].map(word => parse_percent(word)),
    })
    ["PRESET"] => :preset
    ["CANCEL", job] => :cancel(parse_name(job))
    ["RUN", job, sheets] => :run(parse_name(job), parse_sheets(sheets))
    ["TARGET", job, page, target, tolerance] => :retarget(
      parse_name(job),
      ink,
      parse_name(page),
      parse_target(target),
      parse_tolerance(tolerance),
    )
    ["STATUS"] => :status
    ["STRIPS", job] => :strips(parse_name(job))
    ["CONFLICTS", job] => :conflicts(parse_name(job))
    [word, ..] if is_command(word) => fail Refusal.arguments
    else => fail Refusal.unknown
  }
}

// Where inks have names, a command that acts on one ends with `ink=NAME`. Takes that word off, and
// returns the ink's position. Any other line is left as it is.
fn pop_ink(edit words: List<Str>, inks: Inks) -> Size {
  if not inks.are_named() { return 0 }
  ["PAGE" | "TARGET" | "SET" | "LOCK" | "UNLOCK" | "SERVICE", ..] = words else return 0
  name = words.pop()?.strip_prefix("ink=") else fail Refusal.arguments
  inks.position_of(parse_name(name))
}

fn is_command(word: Str) -> Bool {
  word is "KEYS" | "SET" | "LOCK" | "UNLOCK" | "SERVICE" | "JOB" | "PAGE" | "PRESET" | "CANCEL"
    | "RUN" | "TARGET" | "STATUS" | "STRIPS" | "CONFLICTS"
}

fn valid<T>(take value: T?) -> T { value else fail Refusal.bad_value }

fn parse_number(word: Str) -> Int { valid(word.parse_digits(10)) }

// Clients count from 1, and the code counts from 0.
fn parse_position(word: Str) -> Size { valid(Size.of(parse_number(word) - 1)) }

fn parse_opening(word: Str) -> Opening { valid(Opening.of(parse_number(word))) }
fn parse_sheets(word: Str) -> SheetCount { valid(SheetCount.of(parse_number(word))) }
fn parse_rows(word: Str) -> RowCount { valid(RowCount.of(parse_number(word))) }
fn parse_percent(word: Str) -> Percent { valid(Percent.of(parse_number(word))) }
fn parse_name(word: Str) -> Name { valid(Name.of(word)) }
fn parse_target(word: Str) -> Target { valid(Target.of(valid(Density.read(word)))) }
fn parse_tolerance(word: Str) -> Tolerance { valid(Tolerance.of(valid(Density.read(word)))) }
