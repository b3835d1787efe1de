// These tests run the real main on a simulated network and clock.
import tasks
import server/scenarios { checkpoint, send_sigterm, write_bytes }
import ./ink { Density }
import ./page { Page, Target, Tolerance }
import ./samples { careless_job }

with scenarios

// Starts a press that has the default options, apart from these, and runs `scenario` against it.
fn with_options(options: Str, scenario: fn()) {
  settings = "--listen 127.0.0.1:8090 {options}".words().map(word => Text(word))
  scenarios.run(main, settings: settings, scenario)
}

fn with_small_press(scenario: fn()) { with_options("--keys 4 --wear 0", scenario) }

// Sends a request on the named connection, which stays open, and returns the reply.
fn send(connection: Str, request: Str) -> Text {
  write_bytes(connection, "{request}\n", 10s).bytes().utf8_lossy().trim_end()
}

// Sends each request in turn, and expects a plain OK to each.
fn send_all(connection: Str, requests: [Str]) {
  for request in requests { expect send(connection, request) == "OK" }
}

const no_conflicts = "OK clashes=0 misses=0 basis=layout"
const no_conflicts_by_sample = "OK clashes=0 misses=0 basis=sample"

// Returns the number after the last `name=` in a reply.
fn number_in(reply: Str, name: Str) -> Int {
  values = reply.words().filter_map(word => word.strip_prefix("{name}="))
  values.last()?.to_int() else panic("there's no {name} in {reply}")
}

// Puts a job on the press, with a photograph above some text.
fn preset_june(connection: Str, copies: Int) {
  send_all(connection, [
    "JOB june {copies} 2",
    "PAGE photo 1 1 1.40 0.05 90 80 30 10",
    "PAGE text 2 1 1.40 0.08 10 10 10 10",
    "PRESET",
  ])
}

test "the keys start shut" {
  with_small_press(() => {
    expect send("a", "KEYS") == """
      key 1 opening=0 free
      key 2 opening=0 free
      key 3 opening=0 free
      key 4 opening=0 free
      OK keys=4 bend=200
      """
  })
}

test "one client's lock holds against another's SET" {
  with_small_press(() => {
    expect send("a", "SET 1 300\nLOCK 1") == "OK\nOK"
    expect send("b", "SET 2 501") == "ERR locked that would move a locked key"
    expect send("b", "SET 2 500") == "OK"
    expect send("b", "KEYS") == """
      key 1 opening=300 locked
      key 2 opening=500 free
      key 3 opening=300 free
      key 4 opening=100 free
      OK keys=4 bend=200
      """

    expect send("a", "UNLOCK 1\nSET 2 501") == "OK\nOK"
  })
}

test "a key or an opening that's out of range is refused" {
  with_small_press(() => {
    for request in ["SET 0 1", "SET 1 1001", "SET 1 -1", "LOCK x", "LOCK 99999999999999999999"] {
      expect send("a", request).starts_with("ERR bad_value ")
    }

    for request in ["SET 5 1", "LOCK 5", "UNLOCK 5"] {
      expect send("a", request).starts_with("ERR no_such_key ")
    }
  })
}

test "PRESET opens each key to suit the pages in its strip" {
  with_small_press(() => {
    expect send("a", "STATUS") == "OK idle"
    preset_june("a", 500)
    expect send("b", "STATUS") == "OK open job=june ordered=500 good=0 wasted=0"
    expect send("b", "KEYS") == """
      key 1 opening=314 free
      key 2 opening=296 free
      key 3 opening=201 free
      key 4 opening=163 free
      OK keys=4 bend=200
      """
  })
}

test "a job waits in its draft until the one on the press is canceled" {
  with_small_press(() => {
    preset_june("a", 500)
    expect send("b", "JOB july 9 1\nPAGE cover 1 1 1.2 0.1 50") == "OK\nOK"
    expect send("b", "PRESET").starts_with("ERR busy ")
    expect send("a", "CANCEL july").starts_with("ERR no_such_job ")
    expect send("a", "CANCEL june") == "OK canceled job=june ordered=500 good=0 wasted=0"
    expect send("b", "PRESET\nSTATUS") == "OK\nOK open job=july ordered=9 good=0 wasted=0"
  })
}

test "a job isn't put on the press if one of its pages was refused" {
  with_small_press(() => {
    for (request, refusal) in [
      ("PAGE b 1 2 1.40 0.05", "arguments"),
      ("PAGE b 1 2 1.40 0.05 101", "bad_value"),
      ("PAGE b 1 2 2.51 0.05 10", "bad_value"),
      ("PAGE b 1 2 1.405 0.05 10", "bad_value"),
      ("PAGE b 1 2 1.40 -0.05 10", "bad_value"),
      ("PAGE b 1 2 1.40 0.41 10", "bad_value"),
      ("PAGE b,c 1 2 1.40 0.05 10", "bad_value"),
      ("PAGE b 1 4 1.40 0.05 10 10", "off_sheet"),
      ("PAGE b 2 2 1.40 0.05 10", "off_sheet"),
      ("PAGE b 1 1 1.40 0.05 10", "overlap"),
      ("PAGE a 1 2 1.40 0.05 10", "duplicate"),
      ("JOB other 0 1", "bad_value"),
      ("JOB other 5 17", "bad_value"),
    ] {
      expect send("a", "JOB june 5 1\nPAGE a 1 1 1.40 0.05 50") == "OK\nOK"
      expect send("a", request).starts_with("ERR {refusal} ")
      expect send("a", "PRESET").starts_with("ERR no_draft ")
    }

    expect send("a", "JOB june 5 1\nPRESET") == "OK\nERR no_pages the job has no pages"
    expect send("a", "STATUS") == "OK idle"
  })
}

test "when two clients preset at once, only one gets the press" {
  with_small_press(() => {
    for name in ["a", "b"] { _ = send(name, "JOB {name} 5 1\nPAGE p 1 1 1.40 0.05 50") }

    replies = simulate(only: [], () => tasks.map(["a", "b"], name => send(name, "PRESET")))
    winner = if replies[0] == "OK" { "a" } else { "b" }
    expect replies.count(reply => reply.starts_with("ERR busy ")) == 1
    expect send("c", "STATUS").starts_with("OK open job={winner} ")
  })
}

test "sheets are wasted until the ink arrives, and then the order is filled" {
  with_small_press(() => {
    preset_june("a", 500)
    expect send("a", "STRIPS june").contains(" density=- unprinted ")
    expect send("a", "RUN june 20") == "OK paused printed=20 job=june ordered=500 good=0 wasted=20"
    expect send("a", "STRIPS june") == """
      strip 1 opening=314 coverage=50.0 density=1.18 light min=1.35 max=1.45 pages=photo,text
      strip 2 opening=296 coverage=45.0 density=1.14 light min=1.35 max=1.45 pages=photo,text
      strip 3 opening=201 coverage=20.0 density=1.01 light min=1.35 max=1.45 pages=photo,text
      strip 4 opening=163 coverage=10.0 density=0.91 light min=1.35 max=1.45 pages=photo,text
      OK sheet=20
      """

    expect send("a", "RUN june 9999")
      == "OK filled printed=521 job=june ordered=500 good=500 wasted=41"
    expect send("a", "STRIPS june").contains(" density=1.40 ok ")
    expect send("a", "RUN june 1") == "OK filled printed=0 job=june ordered=500 good=500 wasted=41"
    expect send("a", "RUN july 1").starts_with("ERR no_such_job ")

    // The next job needs no CANCEL, and finds the rollers already inked.
    preset_june("a", 7)
    expect send("a", "RUN june 99") == "OK filled printed=7 job=june ordered=7 good=7 wasted=0"
  })
}

test "clients that run a job at once print no more than its order between them" {
  with_small_press(() => {
    preset_june("a", 3000)
    replies = simulate(only: [], () => tasks.map_index(3, i => send("client-{i}", "RUN june 2000")))
    expect replies.sum(reply => number_in(reply, "printed")) == 3041
    expect send("a", "STATUS") == "OK filled job=june ordered=3000 good=3000 wasted=41"
  })
}

test "a RUN doesn't carry on into a new job of the same name" {
  with_small_press(() => {
    preset_june("a", 100_000)
    replacement = "CANCEL june\nJOB june 100000 1\nPAGE cover 1 1 1.40 0.05 50\nPRESET"
    (ran, replaced) = simulate(only: [], () => {
      tasks.all(() => send("a", "RUN june 3000"), () => send("b", replacement))
    })

    status = send("c", "STATUS")
    old_sheets = number_in(replaced, "good") + number_in(replaced, "wasted")
    new_sheets = number_in(status, "good") + number_in(status, "wasted")
    if ran.starts_with("ERR no_such_job ") {
      expect old_sheets < 3000 and new_sheets == 0
    } else {
      expect (old_sheets, new_sheets) is (3000, 0) | (0, 3000)
    }
  })
}

test "worn keys are corrected from a late sample" {
  with_options("--keys 4 --wear 25", () => {
    preset_june("a", 500)
    expect send("a", "RUN june 9999") == """
      corrected sheet=181 sample=151 keys=4
      OK filled printed=692 job=june ordered=500 good=500 wasted=192
      """
  })
}

test "a key that's set by hand makes the press wait for a new sample" {
  with_small_press(() => {
    preset_june("a", 5000)
    expect send("a", "RUN june 200").starts_with("OK paused ")
    expect send("b", "SET 1 400") == "OK"

    // The sample from sheet 351 shows that mistake, but a second one is made while it's measured.
    expect send("a", "RUN june 180").starts_with("OK paused ")
    expect send("b", "SET 4 100") == "OK"
    expect send("a", "RUN june 9999").starts_with("corrected sheet=561 sample=531 ")
  })
}

test "a job that can't be printed stalls, long before its RUN is over" {
  with_small_press(() => {
    expect send("a", "LOCK 2") == "OK"
    preset_june("a", 500)
    expect send("a", "RUN june 9999")
      == "OK stalled printed=181 job=june ordered=500 good=0 wasted=181"
  })
}

// Sheet 151 reads 1.27, but the ink is still creeping up, and from sheet 178 it reads 1.28.
test "a job isn't stalled by a sample that was a hair from settled" {
  with_small_press(() => {
    for key in 1..=4 { expect send("a", "SET {key} 114\nLOCK {key}") == "OK\nOK" }

    expect send("a", "JOB june 500 1\nPAGE text 1 1 1.33 0.05 1 1 1 1\nPRESET") == "OK\nOK\nOK"
    expect send("a", "RUN june 190")
      == "OK paused printed=190 job=june ordered=500 good=13 wasted=177"
    expect send("a", "CONFLICTS june") == no_conflicts
    expect send("a", "RUN june 9999").starts_with("OK filled ")
    expect send("a", "CONFLICTS june") == no_conflicts_by_sample
  })
}

test "a job that really is a hair out stalls at a second look, and is then reported" {
  with_small_press(() => {
    for key in 1..=4 { expect send("a", "SET {key} 114\nLOCK {key}") == "OK\nOK" }

    expect send("a", "JOB june 500 1\nPAGE text 1 1 1.21 0.05 1 1 1 1\nPRESET") == "OK\nOK\nOK"
    expect send("a", "RUN june 9999")
      == "OK stalled printed=331 job=june ordered=500 good=38 wasted=293"
    expect send("a", "CONFLICTS june").ends_with("\nOK clashes=0 misses=4 basis=sample")
  })
}

test "a RUN ends when the press gives up, and the next one tries again" {
  with_small_press(() => {
    preset_june("a", 500)
    for round in 1..20 {
      expect send("b", "SET 1 {round}\nRUN june 100").starts_with("OK\nOK paused ")
    }

    expect send("a", "SET 1 0\nRUN june 9999")
      == "OK\nOK gave_up printed=100 job=june ordered=500 good=0 wasted=2000"
    expect send("a", "RUN june 9999").contains("\nOK filled ")
  })
}

test "clients that run a hopeless job at once are each stopped" {
  with_small_press(() => {
    expect send("a", "LOCK 2") == "OK"
    preset_june("a", 500)
    replies = simulate(only: [], () => tasks.map_index(3, i => send("client-{i}", "RUN june 9999")))
    expect replies.all(reply => reply.starts_with("OK stalled "))
    expect replies.map(reply => number_in(reply, "printed")).sorted() == [30, 30, 181]
    expect send("a", "STATUS") == "OK open job=june ordered=500 good=0 wasted=241"
  })
}

fn sheets_in(status: Str) -> Int { number_in(status, "good") + number_in(status, "wasted") }

test "a change during another client's RUN isn't corrected from an older sample" {
  (change, wait) = each(("SET 1 400", 150), ("TARGET june photo 1.50 0.04", 0))
  with_small_press(() => {
    preset_june("a", 100_000)
    (ran, changed) = simulate(only: [], () => {
      tasks.all(() => send("a", "RUN june 5000"), () => send("b", "STATUS\n{change}\nSTATUS"))
    })

    // The change may have come after the first RUN, so a second one follows.
    lines = "{ran}\n{send("a", "RUN june 500")}".lines().map(line => Text(line))
    [correction] = lines.filter(line => line.starts_with("corrected ")) else panic("{lines}")
    first_usable = number_in(correction, "sample") - wait
    expect sheets_in(changed.lines()[0]) < first_usable <= max(sheets_in(changed), 150) + 1
  })
}

test "enriching a photograph darkens the text below it" {
  with_small_press(() => {
    preset_june("a", 5000)
    expect send("a", "RUN june 200")
      == "OK paused printed=200 job=june ordered=5000 good=159 wasted=41"
    expect send("b", "TARGET june photo 1.50 0.04") == "affects text strips=1,2,3,4\nOK affected=1"

    // The old color is now waste. The text accepts up to 1.48, so the press aims for 1.47.
    expect send("a", "RUN june 40") == """
      corrected sheet=231 sample=201 keys=4
      OK paused printed=40 job=june ordered=5000 good=159 wasted=81
      """
    expect send("a", "RUN june 9999").starts_with("OK filled ")
    lines = send("a", "STRIPS june").lines()
    expect lines.count(line => line.contains(" density=1.47 ok min=1.46 max=1.48 ")) == 4
  })
}

test "a photograph that's enriched too far clashes with the text below it" {
  with_small_press(() => {
    preset_june("a", 500)
    expect send("a", "CONFLICTS june") == no_conflicts
    _ = send("a", "TARGET june photo 1.60 0.05")
    expect send("a", "CONFLICTS june")
      == "clash photo text strips=1,2,3,4\nOK clashes=1 misses=0 basis=layout"

    reply = send("a", "RUN june 9999")
    expect reply.contains("\nOK stalled ") and number_in(reply, "good") == 0
    expect send("a", "STRIPS june").contains(" clash min=1.55 max=1.48 pages=photo,text\n")
  })
}

test "a solid beside light text is reported before any paper is wasted, and again by its sample" {
  with_small_press(() => {
    _ = send("a", "JOB june 500 1\nPAGE solid 1 1 1.60 0.05 100 100\nPAGE text 1 3 1.20 0.05 5 5")
    expect send("a", "PRESET") == "OK"
    expect send("a", "CONFLICTS june") == """
      miss solid strip=1 density=1.43 light cause=blade
      miss solid strip=2 density=1.14 light cause=blade against=text
      miss text strip=3 density=1.26 dark cause=blade against=solid
      OK clashes=0 misses=3 basis=layout
      """

    expect send("a", "RUN june 9999")
      == "OK stalled printed=181 job=june ordered=500 good=0 wasted=181"
    expect send("a", "CONFLICTS june").ends_with("\nOK clashes=0 misses=3 basis=sample")
  })
}

// Openings of 34, 67, 1 and 16 print this job.
test "a pale job beside a lock isn't reported as a miss, if some setting prints it" {
  with_small_press(() => {
    send_all("a", [
      "SET 4 16",
      "LOCK 4",
      "JOB june 500 1",
      "PAGE a 1 1 0.40 0.00 10",
      "PAGE b 1 2 0.45 0.00 15",
      "PAGE c 1 3 0.16 0.00 23",
      "PAGE d 1 4 0.18 0.00 9",
      "PRESET",
    ])

    expect send("a", "CONFLICTS june") == no_conflicts
    expect send("a", "RUN june 9999").starts_with("OK filled ")
  })
}

// Starts a press with eight keys, and presets a gown above text, beside an advertisement above
// shoes. `coverage` is for the gown, the advertisement, the text and the shoes, in that order.
fn with_gown(wear: Str, gown: Str, text: Str, coverage: [Str], scenario: fn()) {
  with_options("--keys 8 --wear {wear}", () => {
    send_all("a", [
      "JOB j 20000 2",
      "PAGE gown 1 1 {gown} {coverage[0]}",
      "PAGE ad 1 5 1.40 0.05 {coverage[1]}",
      "PAGE text 2 1 {text} {coverage[2]}",
      "PAGE shoes 2 5 1.40 0.05 {coverage[3]}",
      "PRESET",
    ])

    scenario()
  })
}

const gown_coverage: List<Str> = ["70 90 50 60", "30 45 40 60", "15 10 15 10", "45 40 60 45"]

// Expects the job to have no conflicts, and to be filled. Returns how many corrections that took.
fn fill_gown(basis: Str) -> Size {
  expect send("a", "CONFLICTS j") == "OK clashes=0 misses=0 basis={basis}"
  reply = send("a", "RUN j 100000")
  expect reply.contains("OK filled ") and number_in(reply, "good") == 20000
  reply.count("corrected ")
}

test "pages whose limits just meet don't spoil the page beside them" {
  with_gown("0", "1.50 0.05", "1.40 0.05", gown_coverage, () => { expect fill_gown("layout") == 0 })
}

test "pages whose limits just meet are preset with their heaviest strips next to another page" {
  coverage = ["60 55 85 75", "35 35 45 55", "15 10 15 15", "45 40 35 40"]
  with_gown("0", "1.50 0.05", "1.40 0.05", coverage, () => { expect fill_gown("layout") == 0 })
}

test "a page with no tolerance doesn't spoil the page beside it" {
  with_gown("0", "1.45 0.00", "1.40 0.08", gown_coverage, () => { expect fill_gown("layout") == 0 })
}

test "pages whose limits just meet are printed on a worn press" {
  coverage = ["90 65 65 85", "30 40 60 35", "10 15 20 15", "40 55 35 30"]
  with_gown("10", "1.50 0.05", "1.40 0.05", coverage, () => { _ = fill_gown("layout") })
}

test "a photograph can be enriched during a run, as far as the text below it allows" {
  coverage = ["55 85 70 50", "30 35 55 50", "15 20 15 15", "60 30 40 45"]
  with_gown("0", "1.40 0.05", "1.40 0.05", coverage, () => {
    expect send("a", "RUN j 1000").starts_with("OK paused ")
    expect send("a", "TARGET j gown 1.50 0.05").ends_with("OK affected=1")
    expect fill_gown("sample") == 1
  })
}

test "corrections on a worn press don't swing back and forth across a strip's one density" {
  coverage = ["55 90 75 80", "35 35 50 35", "10 20 20 15", "50 35 50 55"]
  with_gown("10", "1.50 0.05", "1.40 0.05", coverage, () => { _ = fill_gown("layout") })
}

test "corrections after a new target don't swing back and forth across a strip's one density" {
  coverage = ["85 55 50 70", "55 60 45 50", "20 20 20 15", "45 35 60 50"]
  with_gown("0", "1.40 0.05", "1.40 0.05", coverage, () => {
    expect send("a", "RUN j 1000").starts_with("OK paused ")
    expect send("a", "TARGET j gown 1.50 0.05").ends_with("OK affected=1")
    expect fill_gown("sample") == 1
  })
}

test "pages whose limits just fail to meet clash, and the page beside them isn't blamed" {
  with_gown("0", "1.51 0.05", "1.40 0.05", gown_coverage, () => {
    expect send("a", "CONFLICTS j")
      == "clash gown text strips=1,2,3,4\nOK clashes=1 misses=0 basis=layout"

    reply = send("a", "RUN j 100000")
    expect reply.contains("OK stalled ") and number_in(reply, "good") == 0
  })
}

test "TARGET needs the names of the job and one of its pages" {
  with_small_press(() => {
    expect send("a", "TARGET june photo 1.5 0.05").starts_with("ERR no_such_job ")
    preset_june("a", 5)
    expect send("a", "TARGET july photo 1.5 0.05").starts_with("ERR no_such_job ")
    expect send("a", "TARGET june cover 1.5 0.05").starts_with("ERR no_such_page ")
  })
}

test "a line that isn't a command closes the connection, but a wrong argument doesn't" {
  with_small_press(() => {
    expect send("a", "KEYS 1").starts_with("ERR arguments ")

    reply = write_bytes("a", "HELLO\nKEYS\n", 1s)
    expect reply.bytes() == "ERR unknown there's no such command\n"
    expect reply.is_closed()
  })
}

test "a line that's too long is refused" {
  with_small_press(() => {
    expect send("a", "KEYS{" ".repeat(2000)}") == "ERR too_long a line may have 1024 bytes"
  })
}

test "a shutdown doesn't wait for an idle client" {
  with_small_press(() => {
    expect send("a", "KEYS").ends_with("OK keys=4 bend=200")
    since = checkpoint()
    send_sigterm()
    expect since.exit_codes() == [0]
    elapsed_ms = checkpoint().at - since.at
    expect elapsed_ms < 1000
  })
}

// ## Jobs that leave the blade little room

// Presets 1,000 copies of one row of pages, as the job j.
fn preset_row(pages: [Str]) {
  expect send("a", "JOB j 1000 1") == "OK"
  for page in pages { expect send("a", "PAGE {page}") == "OK" }

  expect send("a", "PRESET") == "OK"
}

fn expect_row_filled(pages: [Str]) {
  preset_row(pages)
  expect send("a", "CONFLICTS j") == no_conflicts
  expect send("a", "RUN j 5000").contains("OK filled ")
  expect send("a", "CONFLICTS j").starts_with("OK clashes=0 misses=0 ")
}

test "a loose photograph beside strict text is filled, with the help of a blank strip's key" {
  with_options(each("", "--wear 0"), () => {
    expect_row_filled(["photo 1 4 2.16 0.30 39", "text 1 5 1.21 0.05 10"])
  })
}

test "so is a loose photograph beside strict text at the edge of a narrow press" {
  with_small_press(() => {
    expect_row_filled(["text 1 1 1.14 0.02 10", "photo 1 2 2.10 0.10 4"])
  })
}

test "a job is filled whatever was printed before it" {
  flat: List<Str> = ["flat 1 1 1.20 0.05 50 50 50 50"]
  dark: List<Str> = ["a 1 1 2.33 0.05 11", "b 1 2 2.50 0.30 10", "c 1 3 1.73 0.05 10"]
  is_reprint = each(false, true)
  with_options("", () => {
    if is_reprint { expect_row_filled(dark) }
    expect_row_filled(flat)
    expect_row_filled(dark)
  })
}

const solid_and_text: List<Str> = ["solid 1 23 2.00 0.05 100", "text 1 24 1.00 0.05 10"]

// Returns what CONFLICTS says of the job j, with each miss's density shown as D.
fn conflicts_without_densities() -> Text {
  reply = send("a", "CONFLICTS j")
  words =
    reply.split(' ').map(word => if word.starts_with("density=") { "density=D" } else { word })
  words.join(" ")
}

test "pages that can be printed aren't blamed because of others, 19 strips away, that can't" {
  printable: List<Str> = [
    "a 1 1 1.73 0.05 10",
    "b 1 2 2.23 0.05 9",
    "c 1 4 2.34 0.20 10",
    "d 1 5 1.49 0.05 10",
    "e 1 8 1.08 0.20 100",
  ]
  miss = "miss solid strip=23 density=D light cause=blade against=text"
  with_options("--wear 0", () => {
    preset_row(printable + solid_and_text)
    expect conflicts_without_densities() == "{miss}\nOK clashes=0 misses=1 basis=layout"
    expect send("a", "RUN j 5000").contains("OK stalled ")
    expect conflicts_without_densities() == "{miss}\nOK clashes=0 misses=1 basis=sample"
  })
}

// ## Several inks

fn with_four_inks(wear: Str, scenario: fn()) {
  with_options("--keys 4 --wear {wear} --inks cyan,magenta,yellow,black", scenario)
}

fn preset_four_colors() {
  send_all("a", [
    "JOB j 1000 2",
    "PAGE gown 1 1 1.40 0.05 30 35 35 30 ink=cyan",
    "PAGE gown 1 1 1.45 0.05 70 85 90 60 ink=magenta",
    "PAGE gown 1 1 1.05 0.05 50 60 60 45 ink=yellow",
    "PAGE face 2 1 1.40 0.05 30 35 ink=magenta",
    "PAGE face 2 1 1.00 0.05 40 45 ink=yellow",
    "PAGE text 2 3 1.75 0.08 12 15 ink=black",
    "PRESET",
  ])
}

// Returns one ink's openings, as in "400L 600 400 200", where L marks a locked key.
fn keys_of(ink: Str) -> Text {
  reply = send("a", "KEYS")
  lines = reply.lines().filter(line => line.ends_with(" ink={ink}"))
  lines
    .map(line => "{number_in(line, "opening")}{if line.contains(" locked ") { "L" } else { "" }}")
    .join(" ")
}

test "each ink is preset from its own pages, and one that no page uses is shut" {
  with_four_inks("0", () => {
    preset_four_colors()
    keys = send("a", "KEYS")
    expect keys.starts_with("key 1 opening=182 free ink=cyan\n") and keys.lines().size == 17
    expect keys.ends_with("\nkey 4 opening=216 free ink=black\nOK keys=4 bend=200")
    expect keys_of("cyan") == "182 192 192 182" and keys_of("magenta") == "322 358 313 251"
    expect keys_of("yellow") == "197 213 166 144" and keys_of("black") == "0 71 271 216"
    expect send("a", "RUN j 5000")
      == "OK filled printed=1043 job=j ordered=1000 good=1000 wasted=43"

    strips = send("a", "STRIPS j").lines()
    expect strips[4]
      == "strip 1 opening=322 coverage=50.0 density=1.42 ok min=1.40 max=1.45 pages=gown,face ink=magenta"
    expect strips[12] == "strip 1 opening=0 coverage=0.0 density=0.58 blank ink=black"
    expect strips[16..] == ["OK sheet=1043"]

    expect send("a", "JOB k 500 1\nPAGE text 1 1 1.75 0.08 12 15 12 15 ink=black\nPRESET")
      == "OK\nOK\nOK"
    expect keys_of("black") == "238 254 238 254"
    for ink in ["cyan", "magenta", "yellow"] { expect keys_of(ink) == "0 0 0 0" }
    expect send("a", "RUN k 5000") == "OK filled printed=533 job=k ordered=500 good=500 wasted=33"
  })
}

test "every ink that needs it is corrected from the same sample" {
  with_four_inks("25", () => {
    preset_four_colors()
    expect send("a", "RUN j 5000") == """
      corrected sheet=181 sample=151 keys=4 ink=cyan
      corrected sheet=181 sample=151 keys=4 ink=magenta
      corrected sheet=181 sample=151 keys=4 ink=yellow
      corrected sheet=181 sample=151 keys=3 ink=black
      corrected sheet=362 sample=332 keys=4 ink=magenta
      OK filled printed=1372 job=j ordered=1000 good=1000 wasted=372
      """
  })
}

test "moving a key of one ink makes the others wait too" {
  (opening, sample, wasted) = each((1, 251, 294), (0, 151, 194))  // The key is already at 0.
  with_four_inks("10", () => {
    preset_four_colors()
    expect send("a", "RUN j 100").starts_with("OK paused ")
    expect send("a", "SET 1 {opening} ink=black") == "OK"
    expect send("a", "RUN j 5000") == """
      corrected sheet={sample + 30} sample={sample} keys=4 ink=magenta
      OK filled printed={900 + wasted} job=j ordered=1000 good=1000 wasted={wasted}
      """
  })
}

test "a new target only affects pages in its own ink" {
  with_four_inks("0", () => {
    preset_four_colors()
    expect send("a", "RUN j 500").ends_with(" good=457 wasted=43")
    expect send("a", "TARGET j gown 1.60 0.05 ink=magenta")
      == "affects face strips=1,2 ink=magenta\nOK affected=1"
    expect send("a", "CONFLICTS j")
      == "clash gown face strips=1,2 ink=magenta\nOK clashes=1 misses=0 basis=sample"
    _ = send("a", "TARGET j gown 1.45 0.05 ink=magenta")
    expect send("a", "TARGET j gown 1.60 0.05 ink=cyan") == "OK affected=0"
    expect send("a", "RUN j 5000") == """
      corrected sheet=531 sample=501 keys=4 ink=cyan
      OK filled printed=597 job=j ordered=1000 good=1000 wasted=97
      """
  })
}

test "one ink's lock stalls the run, and no other ink moves until it's freed" {
  with_four_inks("10", () => {
    expect send("a", "LOCK 4 ink=black") == "OK"
    preset_four_colors()
    expect send("a", "RUN j 5000") == "OK stalled printed=181 job=j ordered=1000 good=0 wasted=181"
    expect send("a", "STRIPS j").lines()[4].contains(" light ")
    expect keys_of("magenta") == "322 358 313 251"
    expect send("a", "CONFLICTS j") == """
      miss text strip=4 density=0.95 light cause=locked ink=black
      locks keys=4 ink=black
      OK clashes=0 misses=1 basis=sample
      """

    expect send("a", "UNLOCK 4 ink=black") == "OK"
    expect send("a", "RUN j 5000") == """
      corrected sheet=211 sample=181 keys=4 ink=magenta
      corrected sheet=211 sample=181 keys=4 ink=black
      OK filled printed=1086 job=j ordered=1000 good=1000 wasted=267
      """
  })
}

test "SET, LOCK and TARGET need an ink, and act on no other" {
  with_four_inks("10", () => {
    preset_four_colors()
    expect send("a", "SET 2 600 ink=cyan\nLOCK 1 ink=cyan") == "OK\nOK"
    expect send("a", "SET 2 700 ink=cyan").starts_with("ERR locked ")
    expect send("a", "SET 2 700 ink=yellow") == "OK"
    for (request, refusal) in [
      ("SET 1 100", "arguments"),
      ("SET 1 ink=cyan", "arguments"),
      ("SET ink=cyan 1 100", "arguments"),
      ("LOCK", "arguments"),
      ("UNLOCK 1", "arguments"),
      ("TARGET j gown 1.40 0.05", "arguments"),
      ("KEYS ink=cyan", "arguments"),
      ("SET 1 100 ink=", "bad_value"),
      ("SET 1 100 ink=gold", "no_such_ink"),
      ("TARGET j text 1.40 0.05 ink=cyan", "no_such_ink"),
      ("TARGET j cover 1.40 0.05 ink=cyan", "no_such_page"),
    ] {
      expect send("a", request).starts_with("ERR {refusal} ")
    }

    expect keys_of("cyan") == "400L 600 400 200" and keys_of("yellow") == "500 700 500 300"
    expect keys_of("magenta") == "322 358 313 251" and keys_of("black") == "0 71 271 216"
  })
}

test "a job isn't put on the press if one of a page's inks was refused" {
  with_four_inks("10", () => {
    for (request, refusal) in [
      ("PAGE gown 1 1 1.40 0.05 30 35 ink=cyan", "duplicate"),
      ("PAGE gown 1 1 1.40 0.05 30 35 35 ink=magenta", "mismatch"),
      ("PAGE text 1 2 1.75 0.08 12 15 ink=black", "overlap"),
      ("PAGE text 1 3 1.75 0.08 12 15", "arguments"),
      ("PAGE text 1 3 1.75 0.08 ink=black", "arguments"),
      ("PAGE text 1 3 1.75 0.08 12 15 ink=gold", "no_such_ink"),
    ] {
      expect send("a", "JOB j 1000 2\nPAGE gown 1 1 1.40 0.05 30 35 ink=cyan") == "OK\nOK"
      expect send("a", request).starts_with("ERR {refusal} ")
      expect send("a", "PRESET").starts_with("ERR no_draft ")
    }
  })
}

test "conflicts come ink by ink, with pages in the order of that ink's lines, and are totaled" {
  with_four_inks("0", () => {
    send_all("a", [
      "LOCK 4 ink=cyan",
      "LOCK 4 ink=black",
      "JOB j 10 2",
      "PAGE b 2 1 1.00 0.05 50 ink=black",
      "PAGE a 1 1 1.50 0.05 50 ink=black",
      "PAGE a 1 1 1.50 0.05 50 ink=cyan",
      "PAGE b 2 1 1.00 0.05 50 ink=cyan",
      "PAGE c 1 4 2.50 0.05 50 ink=cyan",
      "PAGE c 1 4 2.50 0.05 50 ink=black",
      "PRESET",
    ])

    expect send("a", "CONFLICTS j") == """
      clash a b strips=1 ink=cyan
      miss c strip=4 density=0.71 light cause=locked ink=cyan
      locks keys=4 ink=cyan
      clash b a strips=1 ink=black
      miss c strip=4 density=0.71 light cause=locked ink=black
      locks keys=4 ink=black
      OK clashes=2 misses=2 basis=layout
      """
  })
}

test "the basis is the layout if any one ink's sample is too close to call" {
  ink = each("cyan", "black")
  with_four_inks("0", () => {
    for key in 1..=4 {
      _ = send("a", "SET {key} 114 ink={ink}\nLOCK {key} ink={ink}")
    }

    _ = send("a", "JOB j 500 1\nPAGE text 1 1 1.33 0.05 1 1 1 1 ink={ink}\nPRESET")
    expect send("a", "RUN j 190") == "OK paused printed=190 job=j ordered=500 good=13 wasted=177"
    expect send("a", "CONFLICTS j") == no_conflicts
    expect send("a", "RUN j 9999").starts_with("OK filled ")
    expect send("a", "CONFLICTS j") == no_conflicts_by_sample
  })
}

test "clients that work different inks during a RUN don't disturb each other's" {
  with_four_inks("0", () => {
    preset_four_colors()
    requests = [
      "RUN j 600",
      "SET 1 260 ink=cyan\nLOCK 3 ink=cyan",
      "TARGET j text 1.50 0.05 ink=black",
      "LOCK 1 ink=yellow",
    ]
    replies = simulate(only: [], () => tasks.map_index(4, i => send("client-{i}", requests[i])))
    last = send("a", "RUN j 9999")
    expect last.contains("OK filled ")
    expect sheets_in(last) == number_in(replies[0], "printed") + number_in(last, "printed")

    // The two inks that were changed are corrected, and no other.
    corrections = "{replies[0]}\n{last}"
    expect corrections.contains("ink=cyan") and corrections.contains("ink=black")
    expect keys_of("magenta") == "322 358 313 251" and keys_of("yellow") == "197L 213 166 144"
    expect keys_of("cyan").contains(" 192L ")
  })
}

// Returns the strips of a worn press's fiftieth sheet, on which only that ink is used.
fn worn_strips(options: [Text], ink: Str) -> List<Text> {
  scenarios.kill()
  scenarios.start(["--listen", "127.0.0.1:8090", "--keys", "4", "--wear", "25"] + options)
  _ = send(options[0], "JOB j 99 1\nPAGE p 1 1 1.40 0.05 50 50 50 50{ink}\nPRESET\nRUN j 50")
  reply = send(options[0], "STRIPS j")
  reply.lines().filter_map(line => line.strip_suffix("pages=p{ink}").map(rest => Text(rest)))
}

test "the second ink is worn as with the next seed" {
  (seed, next) = each((7, 8), (Int.max_value(), Int.min_value()))
  with_small_press(() => {
    alone = worn_strips(["--seed={next}"], "")
    expect alone.size == 4 and worn_strips(["--seed={seed}", "--inks=a,b"], " ink=b") == alone
  })
}

test "a bad list of inks is a bad option" {
  list = each("cyan,cyan", "cyan,,black", "a,b,c,d,e,f,g", "")
  with_small_press(() => {
    expect scenarios.run_command("--listen 127.0.0.1:8091 --inks={list}").exit_code == 2
  })
}

test "a press's only ink is named if it was given a name" {
  with_options("--inks black", () => {
    expect send("a", "KEYS").starts_with("key 1 opening=0 free ink=black\n")
    expect send("a", "SET 1 5").starts_with("ERR arguments ")
  })
}

test "without --inks, ink= is a word like any other" {
  with_small_press(() => {
    expect send("a", "SET 1 5 ink=black").starts_with("ERR arguments ")
    expect send("a", "PAGE a 1 1 1.40 0.05 50 ink=black").starts_with("ERR bad_value ")
  })
}

// ## Locks that spoil a job

test "a lock beside a photograph is named, along with the ink's other locks" {
  with_options("", () => {
    expect send("a", "LOCK 24\nLOCK 5") == "OK\nOK"
    preset_row(["photo 1 1 1.40 0.05 70 80 80 70"])
    before = send("a", "KEYS")
    expect conflicts_without_densities() == """
      miss photo strip=3 density=D light cause=blade
      miss photo strip=4 density=D light cause=blade
      locks keys=5,24
      OK clashes=0 misses=2 basis=layout
      """

    expect send("a", "KEYS") == before
    expect send("a", "UNLOCK 5\nCONFLICTS j") == "OK\n{no_conflicts}"
    expect send("a", "RUN j 5000").contains("OK filled ")
  })
}

test "a lock is named when the miss is in another page, before a stall and after it" {
  with_options("--keys 5 --wear 0", () => {
    expect send("a", "SET 3 346\nLOCK 3") == "OK\nOK"
    preset_row(["left 1 1 1.40 0.30 56 48", "photo 1 3 1.40 0.05 35", "right 1 4 1.40 0.30 36 35"])
    lines = "miss left strip=2 density=D light cause=bleed against=photo\nlocks keys=3"
    expect conflicts_without_densities() == "{lines}\nOK clashes=0 misses=1 basis=layout"
    expect send("a", "RUN j 5000").contains("OK stalled ")
    expect conflicts_without_densities() == "{lines}\nOK clashes=0 misses=1 basis=sample"
    expect send("a", "UNLOCK 3\nRUN j 5000").contains("OK filled ")
  })
}

test "no lock is named if unlocking wouldn't help" {
  with_options("--wear 0", () => {
    expect send("a", "LOCK 1") == "OK"
    preset_row(solid_and_text)
    expect conflicts_without_densities() == """
      miss solid strip=23 density=D light cause=blade against=text
      OK clashes=0 misses=1 basis=layout
      """
  })
}

// ## Giving up

test "a worn press that gives up by itself names the page that was out" {
  with_options("--keys 6 --seed 3", () => {
    preset_row(["photo 1 1 1.42 0.05 76 69 88", "ad 1 4 1.40 0.05 24 33 11"])
    expect send("a", "RUN j 5000")
      .ends_with("\nOK gave_up printed=2000 job=j ordered=1000 good=0 wasted=2000")

    strips = send("a", "STRIPS j")
    expect strips.count(" ok ") == 5 and strips.lines()[3].contains(" density=1.46 dark ")
    expect send("a", "CONFLICTS j")
      == "spoiled ad strip=4 density=1.46 dark\n{no_conflicts} spoiled=1"
  })
}

// Keeps the press from ever taking a sample, with one ink too light and the other too dark.
fn with_press_that_gave_up(scenario: fn()) {
  with_options("--keys 2 --wear 0 --inks cyan,black", () => {
    send_all("a", [
      "JOB j 1000 2",
      "PAGE top 1 1 1.40 0.05 50 50 ink=cyan",
      "PAGE low 2 1 1.40 0.40 50 50 ink=cyan",
      "PAGE low 2 1 1.40 0.05 50 50 ink=black",
      "PRESET",
      "SET 1 250 ink=cyan",
      "SET 1 300 ink=black",
      "SET 2 300 ink=black",
    ])

    for round in 1..20 {
      expect send("a", "SET 2 {250 + round % 2} ink=cyan\nRUN j 100").starts_with("OK\nOK paused ")
    }

    expect send("a", "CONFLICTS j") == no_conflicts
    expect send("a", "SET 2 250 ink=cyan\nRUN j 100")
      == "OK\nOK gave_up printed=100 job=j ordered=1000 good=0 wasted=2000"
    scenario()
  })
}

test "after giving up, CONFLICTS lists each page and strip that was out on the last sheet" {
  // None of these prints a sheet, or changes a target.
  requests = each(
    "CONFLICTS j",
    "SET 1 314 ink=cyan\nLOCK 1 ink=cyan\nUNLOCK 1 ink=cyan\nSERVICE 1 ink=black",
    "TARGET j top 1.41 0.05 ink=black\nRUN k 1\nCANCEL k",
    "JOB k 1 1\nPAGE p 1 1 1.40 0.05 50 ink=cyan\nPRESET",
  )
  with_press_that_gave_up(() => {
    _ = send("b", requests)
    expect send("a", "CONFLICTS j") == """
      spoiled top strip=1 density=1.18 light ink=cyan
      spoiled top strip=2 density=1.18 light ink=cyan
      spoiled low strip=1 density=1.73 dark ink=black
      spoiled low strip=2 density=1.73 dark ink=black
      OK clashes=0 misses=0 basis=layout spoiled=4
      """
  })
}

test "that lasts until the next sheet, target or job" {
  requests = each(
    "RUN j 1",
    "TARGET j top 1.41 0.05 ink=cyan",
    "CANCEL j\nJOB j 1 1\nPAGE top 1 1 1.40 0.05 50 ink=cyan\nPRESET",
  )
  with_press_that_gave_up(() => {
    expect not send("b", requests).contains("ERR ")
    expect send("a", "CONFLICTS j") == no_conflicts
  })
}

// Cyan has a clash, and a miss that's due to its lock. Black's lock does no harm.
test "each ink lists its clashes, its misses, its locks and then its spoiled pages" {
  with_options("--keys 4 --wear 0 --inks cyan,black", () => {
    send_all("a", [
      "LOCK 4 ink=cyan",
      "LOCK 4 ink=black",
      "JOB j 10 2",
      "PAGE c 1 4 1.40 0.05 50 ink=cyan",
      "PAGE b 2 1 1.00 0.05 50 ink=cyan",
      "PAGE a 1 1 1.50 0.05 50 ink=cyan",
      "PAGE a 1 1 1.50 0.05 50 ink=black",
      "PRESET",
    ])

    for round in 1..=20 { _ = send("a", "SET 1 {round} ink=black\nRUN j 100") }

    expect conflicts_without_densities() == """
      clash b a strips=1 ink=cyan
      miss c strip=4 density=D light cause=locked ink=cyan
      locks keys=4 ink=cyan
      spoiled b strip=1 density=D dark ink=cyan
      spoiled a strip=1 density=D light ink=cyan
      spoiled c strip=4 density=D light ink=cyan
      spoiled a strip=1 density=D light ink=black
      OK clashes=1 misses=1 basis=layout spoiled=4
      """
  })
}

// ## Servicing a key

fn service_all_keys(ink: Str) {
  for key in 1..=4 { expect send("a", "SERVICE {key} ink={ink}") == "OK" }
}

test "a press whose keys have all been serviced wastes as little as an unworn one" {
  with_four_inks("10", () => {
    for ink in ["cyan", "magenta", "yellow", "black"] { service_all_keys(ink) }

    expect send("a", "STATUS") == "OK idle"
    preset_four_colors()
    expect send("a", "RUN j 5000")
      == "OK filled printed=1043 job=j ordered=1000 good=1000 wasted=43"
  })
}

test "servicing one ink's keys leaves the other inks worn" {
  with_four_inks("25", () => {
    service_all_keys("magenta")
    preset_four_colors()
    expect send("a", "RUN j 5000") == """
      corrected sheet=181 sample=151 keys=4 ink=cyan
      corrected sheet=181 sample=151 keys=4 ink=yellow
      corrected sheet=181 sample=151 keys=3 ink=black
      OK filled printed=1195 job=j ordered=1000 good=1000 wasted=195
      """
  })
}

test "a locked key can be serviced, again and again, and keeps its opening and its lock" {
  with_four_inks("10", () => {
    expect send("a", "SET 2 600 ink=cyan\nLOCK 2 ink=cyan") == "OK\nOK"
    before = send("a", "KEYS")
    expect send("a", "SERVICE 2 ink=cyan\nSERVICE 2 ink=cyan") == "OK\nOK"
    expect send("a", "KEYS") == before and keys_of("cyan") == "400 600L 400 200"
    for ink in ["magenta", "yellow", "black"] { expect keys_of(ink) == "0 0 0 0" }
  })
}

test "servicing an unworn key during a job changes no count, and wastes nothing" {
  with_four_inks("0", () => {
    preset_four_colors()
    _ = send("a", "RUN j 500")
    expect send("a", "SERVICE 1 ink=black") == "OK"
    expect send("a", "STATUS") == "OK open job=j ordered=1000 good=457 wasted=43"
    expect send("a", "RUN j 5000") == "OK filled printed=543 job=j ordered=1000 good=1000 wasted=43"
  })
}

test "SERVICE is refused just as LOCK is, and the connection stays open" {
  with_four_inks("10", () => {
    for (arguments, refusal) in [
      ("5 ink=cyan", "no_such_key"),
      ("0 ink=cyan", "bad_value"),
      ("all ink=cyan", "bad_value"),
      ("1 ink=", "bad_value"),
      ("1 ink=gold", "no_such_ink"),
      ("0 ink=gold", "no_such_ink"),
      ("", "arguments"),
      ("1", "arguments"),
      ("ink=cyan", "arguments"),
      ("1 2 ink=cyan", "arguments"),
    ] {
      reply = send("a", "SERVICE {arguments}")
      expect reply.starts_with("ERR {refusal} ") and reply == send("a", "LOCK {arguments}")
    }
  })
}

// Fills the flat job with no correction. Returns each strip's opening and density, as in
// "314:1.40".
fn fill_flat_job() -> Text {
  expect send("a", "JOB f 1000 1\nPAGE flat 1 1 1.40 0.40 50 50 50 50\nPRESET") == "OK\nOK\nOK"
  expect send("a", "RUN f 5000").starts_with("OK filled ")
  reply = send("a", "STRIPS f")
  densities = reply.words().filter_map(word => word.strip_prefix("density="))
  List.filled_by(4, i => "{number_in(reply.lines()[i], "opening")}:{densities[i]}").join(" ")
}

test "without --inks, keys are serviced one at a time, and stay so for later jobs" {
  with_options("--keys 4 --wear 25", () => {
    expect send("a", "SERVICE 1 ink=black").starts_with("ERR arguments ")
    expect send("a", "SERVICE 1") == "OK"
    expect fill_flat_job() == "314:1.40 314:1.41 315:1.42 314:1.36"
    expect send("a", "SERVICE 2\nSERVICE 3\nSERVICE 4") == "OK\nOK\nOK"
    expect fill_flat_job() == "314:1.40 314:1.40 315:1.40 314:1.40"
  })
}

test "a SERVICE that's refused repairs nothing" {
  with_options("--keys 4 --wear 25", () => {
    expect send("a", "SERVICE 1 ink=black").starts_with("ERR arguments ")
    expect send("a", "SERVICE 5").starts_with("ERR no_such_key ")
    expect fill_flat_job() == "314:1.48 314:1.43 315:1.42 314:1.36"
  })
}

// Sheet 151 is being measured when the key is serviced.
test "repairing a key of one ink makes every ink wait, unless it had been serviced before" {
  (key, sample) = each((2, 321), (1, 151))
  with_four_inks("10", () => {
    expect send("a", "SERVICE 1 ink=black") == "OK"
    preset_four_colors()
    expect send("a", "RUN j 170").starts_with("OK paused ")
    expect send("b", "SERVICE {key} ink=black") == "OK"
    expect send("a", "RUN j 5000")
      .starts_with("corrected sheet={sample + 30} sample={sample} keys=4 ink=magenta\nOK filled ")
  })
}

test "CONFLICTS doesn't go by a sample from before a repair" {
  with_four_inks("10", () => {
    preset_four_colors()
    _ = send("a", "RUN j 500")
    expect send("a", "CONFLICTS j") == no_conflicts_by_sample
    expect send("a", "SERVICE 2 ink=magenta") == "OK"
    expect send("a", "CONFLICTS j") == no_conflicts
  })
}

test "clients may service keys during a RUN, and the next job is printed as if none were worn" {
  inks = ["cyan", "magenta", "yellow", "black"]
  with_four_inks("25", () => {
    preset_four_colors()
    replies = simulate(only: [], () => tasks.map_index(5, i => {
      ink = inks.get(i) else return send("runner", "RUN j 600")
      send(ink, List.filled_by(4, key => "SERVICE {key + 1} ink={ink}").join("\n"))
    }))

    expect replies[..4].all(reply => reply == "OK\nOK\nOK\nOK")
    last = send("a", "RUN j 9999")
    expect last.contains("OK filled ") and sheets_in(last) == 600 + number_in(last, "printed")

    preset_four_colors()
    expect send("a", "RUN j 5000").starts_with("OK filled ")
    expect send("a", "STRIPS j").lines()[4].contains(" density=1.42 ok ")
  })
}

// ## A client that checks every reply

// What a client can work out from its own requests, and from the replies so far.
type Client {
  pages: List<Page>,
  keys: List<(Int, Bool)>,  // Each key's opening, and whether it's locked.
  good: Int = 0,
  wasted: Int = 0,
  last_change: Int = 0,
  last_retarget: Int = 0,
  has_given_up: Bool = false,  // The last sheet ended in gave_up, and no target has changed since.
}

const client_keys = 6
const client_copies = 600

// The keys have to keep to the blade and the locks. Returns true if any has moved since last time.
fn Client.check_keys(edit self) -> Bool {
  lines = send("a", "KEYS").lines()
  keys =
    List.filled_by(client_keys, i => (number_in(lines[i], "opening"), lines[i].ends_with("locked")))
  for i, (opening, is_locked) in keys {
    expect i == 0 or (opening - keys[i - 1].0).abs() <= 120
    expect is_locked == @keys[i].1 and (not is_locked or opening == @keys[i].0)
  }

  replace(edit @keys, keys) != keys
}

fn Client.check_run(edit self, sheets: Int) {
  (reply, before) = (send("a", "RUN j {sheets}"), @good + @wasted)
  (good, wasted) = (number_in(reply, "good"), number_in(reply, "wasted"))
  printed = number_in(reply, "printed")
  expect printed == good + wasted - before and printed <= sheets
  expect @good <= good <= client_copies and @wasted <= wasted
  expect reply.contains("OK filled ") == (good == client_copies)
  expect printed == sheets or not reply.contains("OK paused ")
  expect printed == 0 or @good < client_copies
  expect wasted - @wasted <= 2_100 * (good - @good + 1)
  expect good == @good or @clash_lines().is_empty()

  corrections = reply.lines().filter(line => line.starts_with("corrected "))
  for line in corrections {
    sample = number_in(line, "sample")
    expect sample > @last_change + 150 and sample > @last_retarget
    @last_change = number_in(line, "sheet")
    expect before < @last_change <= before + printed and @last_change == sample + 30
  }

  expect not @check_keys() or not corrections.is_empty()
  (@good, @wasted) = (good, wasted)
  @has_given_up = reply.contains("OK gave_up ")
}

fn Client.check_set(edit self, key: KeyIndex, opening: blade.Opening) {
  is_set = send("b", "SET {key + 1} {opening}") == "OK"
  if @check_keys() { @last_change = @good + @wasted }
  expect is_set == (@keys[key].0 == opening)
}

fn Client.check_set_lock(edit self, key: KeyIndex, is_locked: Bool) {
  expect send("b", "{if is_locked { "LOCK" } else { "UNLOCK" }} {key + 1}") == "OK"
  @keys[key].1 = is_locked
  expect not @check_keys()
}

// Nudges a key before each sample is due, which makes the press give up unless its color is good.
fn Client.meddle(edit self, key: KeyIndex) {
  for _ in 0..14 {
    @check_set(key, (@keys[key].0 - 1).abs())
    @check_run(150)
    if @has_given_up { return }
  }
}

fn inked_strips(page: Page) -> List<Int> {
  var strips = List<Int>()
  for i, percent in page.coverage {
    if percent > 0 { strips.push(page.first_strip + i + 1) }
  }

  strips
}

fn shared_strips(a: Page, b: Page) -> Text {
  inked_strips(a).filter(strip => inked_strips(b).has(strip)).map(strip => "{strip}").join(",")
}

fn suits(page: Page, density: Density) -> Bool { (density - page.target).abs() <= page.tolerance }

fn Client.clash_lines(self) -> List<Text> {
  var lines = List<Text>()
  for i, b in @pages {
    for a in @pages[..i] {
      strips = shared_strips(a, b)
      if strips.is_empty() { continue }
      has_color = any units in 0..300 { [a, b].all(page => suits(page, Density.units(units))) }
      if not has_color { lines.push("clash {a.name} {b.name} strips={strips}") }
    }
  }

  lines
}

fn density_in(line: Str) -> Density {
  value = line.words().filter_map(word => word.strip_prefix("density=")).first()
  Density.read(value else "") else panic("no density: {line}")
}

// Works out from STRIPS which pages were out on the last sheet, if the press gave up on it.
fn Client.spoiled_lines(self) -> List<Text> {
  var lines = List<Text>()
  if not @has_given_up { return lines }
  strips = send("a", "STRIPS j")
  for i, line in strips.lines()[..client_keys] {
    density = density_in(line)
    for page in @pages {
      if not inked_strips(page).has(i + 1) or suits(page, density) { continue }
      direction = if density < page.target { "light" } else { "dark" }
      lines.push("spoiled {page.name} strip={i + 1} density={density} {direction}")
    }
  }

  lines
}

// Finds out whether the locks are to blame, by unlocking every key and asking again.
fn Client.locks_line(self, miss_count: Int) -> Text? {
  var locked = List<Text>()
  for i, (_, is_locked) in @keys {
    if is_locked { locked.push("{i + 1}") }
  }

  if miss_count == 0 or locked.is_empty() { return none }
  for key in locked { expect send("b", "UNLOCK {key}") == "OK" }
  is_mended = number_in(send("b", "CONFLICTS j"), "misses") == 0
  for key in locked { expect send("b", "LOCK {key}") == "OK" }

  if is_mended { "locks keys={locked.join(",")}" } else { none }
}

fn Client.check_conflicts(self) {
  (reply, clashes, spoiled) = (send("a", "CONFLICTS j"), @clash_lines(), @spoiled_lines())
  var lines = reply.lines().map(line => Text(line))
  closing = lines.pop() else panic("a reply has a last line")

  // The press never gives up without naming a page.
  expect not @has_given_up or (lines.size > 0 and closing.ends_with(" spoiled={spoiled.size}"))
  expect @has_given_up or not closing.contains("spoiled")
  expect lines.split_off(lines.size - spoiled.size) == spoiled
  if @locks_line(number_in(closing, "misses")) is some(line) { expect lines.pop() == line }

  expect lines.filter(line => line.starts_with("clash ")) == clashes
  expect number_in(reply, "clashes") == clashes.size
  expect number_in(reply, "misses") == lines.size - clashes.size
  for line in lines[clashes.size..] {
    ["miss", name, _, _, direction, cause, ..] =
      line.words().list() else panic("not a miss: {line}")
    page = @pages.first_where(page => page.name == name) else panic("no such page: {line}")
    (strip, density) = (number_in(line, "strip"), density_in(line))
    expect inked_strips(page).has(strip) and not suits(page, density)
    expect direction == if density < page.target { "light" } else { "dark" }
    expect (cause == "cause=locked") == @keys[strip - 1].1
  }
}

fn Client.check_retarget(edit self, index: Size, target: Target, tolerance: Tolerance) {
  @pages[index] = Page { ..@pages[index], target, tolerance }
  @last_retarget = @good + @wasted
  @has_given_up = false
  page = @pages[index]
  others = @pages.filter(other => other != page and not shared_strips(page, other).is_empty())
  lines = others.map(other => "affects {other.name} strips={shared_strips(page, other)}\n")
  expect send("b", "TARGET j {page.name} {target} {tolerance}")
    == "{lines.join("")}OK affected={others.size}"
}

fn Client.check_strips(self) {
  lines = send("a", "STRIPS j").lines()
  for strip in 1..=client_keys {
    inked = @pages.filter(page => inked_strips(page).has(strip))
    lightest = inked.map(page => page.target - page.tolerance).max()
    darkest = inked.map(page => page.target + page.tolerance).min()
    ending = if (lightest, darkest) is (some(low), some(high)) {
      " min={low} max={high} pages={inked.map(page => Text(page.name)).join(",")}"
    } else {
      " blank"
    }

    expect lines[strip - 1].ends_with(ending)
  }
}

type KeyIndex = Int where 0 <= it < client_keys
type Stretch = Int where 1 <= it <= 1200

type Command =
  | set(KeyIndex, blade.Opening)
  | jam(KeyIndex, blade.Opening)
  | meddle(KeyIndex)
  | set_lock(KeyIndex, Bool)
  | service(KeyIndex)
  | retarget(page: u8, target: Target, tolerance: Tolerance)
  | run(Stretch)

type Commands = List<Command> where it.size <= 10

test "on any job, the replies agree with what a client can work out" (
  seed: u32,
  commands: Commands,
) {
  with_options("--keys {client_keys} --bend 120", () => {
    layout = careless_job(client_keys, 120, Int(seed)).1
    var client = Client { pages: layout.pages, keys: List.filled(client_keys, (0, false)) }
    expect send("a", "JOB j {client_copies} {layout.row_count}") == "OK"
    for page in layout.pages {
      place = "{page.name} {page.row + 1} {page.first_strip + 1}"
      percents = page.coverage.map(percent => "{percent}").join(" ")
      expect send("a", "PAGE {place} {page.target} {page.tolerance} {percents}") == "OK"
    }

    expect send("a", "PRESET") == "OK"
    _ = client.check_keys()
    var is_worn = [true; client_keys]
    for command in commands + [:run(1000)] {
      match command {
        :set(key, opening) => client.check_set(key, opening)
        :jam(key, opening) => {
          client.check_set(key, opening)
          client.check_set_lock(key, true)
        }
        :meddle(key) => client.meddle(key)
        :set_lock(key, is_locked) => client.check_set_lock(key, is_locked)
        :service(key) => {
          before = send("a", "STATUS")
          expect send("b", "SERVICE {key + 1}") == "OK"
          expect not client.check_keys() and send("a", "STATUS") == before
          if replace(edit is_worn[key], false) { client.last_change = sheets_in(before) }
        }
        :retarget(page, target, tolerance) =>
          client.check_retarget(page % client.pages.size, target, tolerance)
        :run(sheets) => client.check_run(sheets)
      }

      client.check_conflicts()
      client.check_strips()
    }
  })
}
