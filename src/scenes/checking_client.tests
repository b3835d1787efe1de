// A client that sends random commands for a random job, and checks every reply.
import server/scenarios
import ../blade
import ../density { Density }
import ../fixtures { careless_job }
import ../main { with_options }
import ../page { Page, Target, Tolerance }
import ./helpers { number_in, send, sheets_in }

with scenarios

// What a client can work out from its own requests, and from the replies so far.
type Client {
  pages: List<Page>,
  keys: List<(Int, Bool)>,  // Each key's opening, and whether it's locked.
  good: Int = 0,
  wasted: Int = 0,
  last_change: Int = 0,
  last_retarget: Int = 0,
  has_given_up: Bool = false,  // The last sheet ended in gave_up, and no target has changed since.
}

const client_keys = 6
const client_copies = 600

// The keys have to keep to the blade and the locks. Returns true if any has moved since last time.
fn Client.check_keys(edit self) -> Bool {
  lines = send("a", "KEYS").lines()
  keys =
    List.filled_by(client_keys, i => (number_in(lines[i], "opening"), lines[i].ends_with("locked")))
  for i, (opening, is_locked) in keys {
    expect i == 0 or (opening - keys[i - 1].0).abs() <= 120
    expect is_locked == @keys[i].1 and (not is_locked or opening == @keys[i].0)
  }

  replace(edit @keys, keys) != keys
}

fn Client.check_run(edit self, sheets: Int) {
  (reply, before) = (send("a", "RUN j {sheets}"), @good + @wasted)
  (good, wasted) = (number_in(reply, "good"), number_in(reply, "wasted"))
  printed = number_in(reply, "printed")
  expect printed == good + wasted - before and printed <= sheets
  expect @good <= good <= client_copies and @wasted <= wasted
  expect reply.contains("OK filled ") == (good == client_copies)
  expect printed == sheets or not reply.contains("OK paused ")
  expect printed == 0 or @good < client_copies
  expect wasted - @wasted <= 2_100 * (good - @good + 1)
  expect good == @good or @clash_lines().is_empty()

  corrections = reply.lines().filter(line => line.starts_with("corrected "))
  for line in corrections {
    sample = number_in(line, "sample")
    expect sample > @last_change + 150 and sample > @last_retarget
    @last_change = number_in(line, "sheet")
    expect before < @last_change <= before + printed and @last_change == sample + 30
  }

  expect not @check_keys() or not corrections.is_empty()
  (@good, @wasted) = (good, wasted)
  @has_given_up = reply.contains("OK gave_up ")
}

fn Client.check_set(edit self, key: KeyIndex, opening: blade.Opening) {
  is_set = send("b", "SET {key + 1} {opening}") == "OK"
  if @check_keys() { @last_change = @good + @wasted }
  expect is_set == (@keys[key].0 == opening)
}

fn Client.check_set_lock(edit self, key: KeyIndex, is_locked: Bool) {
  expect send("b", "{if is_locked { "LOCK" } else { "UNLOCK" }} {key + 1}") == "OK"
  @keys[key].1 = is_locked
  expect not @check_keys()
}

// Nudges a key before each sample is due, which makes the press give up unless its color is good.
fn Client.meddle(edit self, key: KeyIndex) {
  for _ in 0..14 {
    @check_set(key, (@keys[key].0 - 1).abs())
    @check_run(150)
    if @has_given_up { return }
  }
}

fn inked_strips(page: Page) -> List<Int> {
  var strips = List<Int>()
  for i, percent in page.coverage {
    if percent > 0 { strips.push(page.first_strip + i + 1) }
  }

  strips
}

fn shared_strips(a: Page, b: Page) -> Text {
  inked_strips(a).filter(strip => inked_strips(b).has(strip)).map(strip => "{strip}").join(",")
}

fn suits(page: Page, density: Density) -> Bool { (density - page.target).abs() <= page.tolerance }

fn Client.clash_lines(self) -> List<Text> {
  var lines = List<Text>()
  for i, b in @pages {
    for a in @pages[..i] {
      strips = shared_strips(a, b)
      if strips.is_empty() { continue }
      has_color = any units in 0..300 { [a, b].all(page => suits(page, Density.units(units))) }
      if not has_color { lines.push("clash {a.name} {b.name} strips={strips}") }
    }
  }

  lines
}

fn density_in(line: Str) -> Density {
  value = line.words().filter_map(word => word.strip_prefix("density=")).first()
  Density.read(value else "") else panic("no density: {line}")
}

// Works out from STRIPS which pages were out on the last sheet, if the press gave up on it.
fn Client.spoiled_lines(self) -> List<Text> {
  var lines = List<Text>()
  if not @has_given_up { return lines }
  strips = send("a", "STRIPS j")
  for i, line in strips.lines()[..client_keys] {
    density = density_in(line)
    for page in @pages {
      if not inked_strips(page).has(i + 1) or suits(page, density) { continue }
      direction = if density < page.target { "light" } else { "dark" }
      lines.push("spoiled {page.name} strip={i + 1} density={density} {direction}")
    }
  }

  lines
}

// Finds out whether the locks are to blame, by unlocking every key and asking again.
fn Client.locks_line(self, miss_count: Int) -> Text? {
  var locked = List<Text>()
  for i, (_, is_locked) in @keys {
    if is_locked { locked.push("{i + 1}") }
  }

  if miss_count == 0 or locked.is_empty() { return none }
  for key in locked { expect send("b", "UNLOCK {key}") == "OK" }
  is_mended = number_in(send("b", "CONFLICTS j"), "misses") == 0
  for key in locked { expect send("b", "LOCK {key}") == "OK" }

  if is_mended { "locks keys={locked.join(",")}" } else { none }
}

fn Client.check_conflicts(self) {
  (reply, clashes, spoiled) = (send("a", "CONFLICTS j"), @clash_lines(), @spoiled_lines())
  var lines = reply.lines().map(line => Text(line))
  closing = lines.pop() else panic("a reply has a last line")

  // The press never gives up without naming a page.
  expect not @has_given_up or (lines.size > 0 and closing.ends_with(" spoiled={spoiled.size}"))
  expect @has_given_up or not closing.contains("spoiled")
  expect lines.split_off(lines.size - spoiled.size) == spoiled
  if @locks_line(number_in(closing, "misses")) is some(line) { expect lines.pop() == line }

  expect lines.filter(line => line.starts_with("clash ")) == clashes
  expect number_in(reply, "clashes") == clashes.size
  expect number_in(reply, "misses") == lines.size - clashes.size
  for line in lines[clashes.size..] {
    ["miss", name, _, _, direction, cause, ..] =
      line.words().list() else panic("not a miss: {line}")
    page = @pages.first_where(page => page.name == name) else panic("no such page: {line}")
    (strip, density) = (number_in(line, "strip"), density_in(line))
    expect inked_strips(page).has(strip) and not suits(page, density)
    expect direction == if density < page.target { "light" } else { "dark" }
    expect (cause == "cause=locked") == @keys[strip - 1].1
  }
}

fn Client.check_retarget(edit self, index: Size, target: Target, tolerance: Tolerance) {
  @pages[index] = Page { ..@pages[index], target, tolerance }
  @last_retarget = @good + @wasted
  @has_given_up = false
  page = @pages[index]
  others = @pages.filter(other => other != page and not shared_strips(page, other).is_empty())
  lines = others.map(other => "affects {other.name} strips={shared_strips(page, other)}\n")
  expect send("b", "TARGET j {page.name} {target} {tolerance}")
    == "{lines.join("")}OK affected={others.size}"
}

fn Client.check_strips(self) {
  lines = send("a", "STRIPS j").lines()
  for strip in 1..=client_keys {
    inked = @pages.filter(page => inked_strips(page).has(strip))
    lightest = inked.map(page => page.target - page.tolerance).max()
    darkest = inked.map(page => page.target + page.tolerance).min()
    ending = if (lightest, darkest) is (some(low), some(high)) {
      " min={low} max={high} pages={inked.map(page => Text(page.name)).join(",")}"
    } else {
      " blank"
    }

    expect lines[strip - 1].ends_with(ending)
  }
}

type KeyIndex = Int where 0 <= it < client_keys
type Stretch = Int where 1 <= it <= 1200

type Command =
  | set(KeyIndex, blade.Opening)
  | jam(KeyIndex, blade.Opening)
  | meddle(KeyIndex)
  | set_lock(KeyIndex, Bool)
  | service(KeyIndex)
  | retarget(page: u8, target: Target, tolerance: Tolerance)
  | run(Stretch)

type Commands = List<Command> where it.size <= 10

test "on any job, the replies agree with what a client can work out" (
  seed: u32,
  commands: Commands,
) {
  with_options("--keys {client_keys} --bend 120", () => {
    layout = careless_job(client_keys, 120, Int(seed)).1
    var client = Client { pages: layout.pages, keys: List.filled(client_keys, (0, false)) }
    expect send("a", "JOB j {client_copies} {layout.row_count}") == "OK"
    for page in layout.pages {
      place = "{page.name} {page.row + 1} {page.first_strip + 1}"
      percents = page.coverage.map(percent => "{percent}").join(" ")
      expect send("a", "PAGE {place} {page.target} {page.tolerance} {percents}") == "OK"
    }

    expect send("a", "PRESET") == "OK"
    _ = client.check_keys()
    var is_worn = [true; client_keys]
    for command in commands + [:run(1000)] {
      match command {
        :set(key, opening) => client.check_set(key, opening)
        :jam(key, opening) => {
          client.check_set(key, opening)
          client.check_set_lock(key, true)
        }
        :meddle(key) => client.meddle(key)
        :set_lock(key, is_locked) => client.check_set_lock(key, is_locked)
        :service(key) => {
          before = send("a", "STATUS")
          expect send("b", "SERVICE {key + 1}") == "OK"
          expect not client.check_keys() and send("a", "STATUS") == before
          if replace(edit is_worn[key], false) { client.last_change = sheets_in(before) }
        }
        :retarget(page, target, tolerance) =>
          client.check_retarget(page % client.pages.size, target, tolerance)
        :run(sheets) => client.check_run(sheets)
      }

      client.check_conflicts()
      client.check_strips()
    }
  })
}
