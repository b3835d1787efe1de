// Jobs that few settings can print, since a strip accepts only one density or the blade is taut.
import server/scenarios
import ../main { with_options, with_small_press }
import ./helpers { no_conflicts, number_in, preset_row, send, send_all }

with scenarios

// ## Strips that accept only one density

// Openings of 34, 67, 1 and 16 print this job.
test "a pale job beside a lock isn't reported as a miss, if some setting prints it" {
  with_small_press(() => {
    send_all("a", [
      "SET 4 16",
      "LOCK 4",
      "JOB june 500 1",
      "PAGE a 1 1 0.40 0.00 10",
      "PAGE b 1 2 0.45 0.00 15",
      "PAGE c 1 3 0.16 0.00 23",
      "PAGE d 1 4 0.18 0.00 9",
      "PRESET",
    ])

    expect send("a", "CONFLICTS june") == no_conflicts
    expect send("a", "RUN june 9999").starts_with("OK filled ")
  })
}

// Starts a press with eight keys, and presets a gown above text, beside an advertisement above
// shoes. `coverage` is for the gown, the advertisement, the text and the shoes, in that order.
fn with_gown(wear: Str, gown: Str, text: Str, coverage: [Str], scenario: fn()) {
  with_options("--keys 8 --wear {wear}", () => {
    send_all("a", [
      "JOB j 20000 2",
      "PAGE gown 1 1 {gown} {coverage[0]}",
      "PAGE ad 1 5 1.40 0.05 {coverage[1]}",
      "PAGE text 2 1 {text} {coverage[2]}",
      "PAGE shoes 2 5 1.40 0.05 {coverage[3]}",
      "PRESET",
    ])

    scenario()
  })
}

const gown_coverage: List<Str> = ["70 90 50 60", "30 45 40 60", "15 10 15 10", "45 40 60 45"]

// Expects the job to have no conflicts, and to be filled. Returns how many corrections that took.
fn fill_gown(basis: Str) -> Size {
  expect send("a", "CONFLICTS j") == "OK clashes=0 misses=0 basis={basis}"
  reply = send("a", "RUN j 100000")
  expect reply.contains("OK filled ") and number_in(reply, "good") == 20000
  reply.count("corrected ")
}

test "pages whose limits just meet don't spoil the page beside them" {
  with_gown("0", "1.50 0.05", "1.40 0.05", gown_coverage, () => { expect fill_gown("layout") == 0 })
}

test "pages whose limits just meet are preset with their heaviest strips next to another page" {
  coverage = ["60 55 85 75", "35 35 45 55", "15 10 15 15", "45 40 35 40"]
  with_gown("0", "1.50 0.05", "1.40 0.05", coverage, () => { expect fill_gown("layout") == 0 })
}

test "a page with no tolerance doesn't spoil the page beside it" {
  with_gown("0", "1.45 0.00", "1.40 0.08", gown_coverage, () => { expect fill_gown("layout") == 0 })
}

test "pages whose limits just meet are printed on a worn press" {
  coverage = ["90 65 65 85", "30 40 60 35", "10 15 20 15", "40 55 35 30"]
  with_gown("10", "1.50 0.05", "1.40 0.05", coverage, () => { _ = fill_gown("layout") })
}

test "a photograph can be enriched during a run, as far as the text below it allows" {
  coverage = ["55 85 70 50", "30 35 55 50", "15 20 15 15", "60 30 40 45"]
  with_gown("0", "1.40 0.05", "1.40 0.05", coverage, () => {
    expect send("a", "RUN j 1000").starts_with("OK paused ")
    expect send("a", "TARGET j gown 1.50 0.05").ends_with("OK affected=1")
    expect fill_gown("sample") == 1
  })
}

test "corrections on a worn press don't swing back and forth across a strip's one density" {
  coverage = ["55 90 75 80", "35 35 50 35", "10 20 20 15", "50 35 50 55"]
  with_gown("10", "1.50 0.05", "1.40 0.05", coverage, () => { _ = fill_gown("layout") })
}

test "corrections after a new target don't swing back and forth across a strip's one density" {
  coverage = ["85 55 50 70", "55 60 45 50", "20 20 20 15", "45 35 60 50"]
  with_gown("0", "1.40 0.05", "1.40 0.05", coverage, () => {
    expect send("a", "RUN j 1000").starts_with("OK paused ")
    expect send("a", "TARGET j gown 1.50 0.05").ends_with("OK affected=1")
    expect fill_gown("sample") == 1
  })
}

test "pages whose limits just fail to meet clash, and the page beside them isn't blamed" {
  with_gown("0", "1.51 0.05", "1.40 0.05", gown_coverage, () => {
    expect send("a", "CONFLICTS j")
      == "clash gown text strips=1,2,3,4\nOK clashes=1 misses=0 basis=layout"

    reply = send("a", "RUN j 100000")
    expect reply.contains("OK stalled ") and number_in(reply, "good") == 0
  })
}

// ## Jobs that leave the blade little room

fn expect_row_filled(pages: [Str]) {
  preset_row(pages)
  expect send("a", "CONFLICTS j") == no_conflicts
  expect send("a", "RUN j 5000").contains("OK filled ")
  expect send("a", "CONFLICTS j").starts_with("OK clashes=0 misses=0 ")
}

test "a loose photograph beside strict text is filled, with the help of a blank strip's key" {
  with_options(each("", "--wear 0"), () => {
    expect_row_filled(["photo 1 4 2.16 0.30 39", "text 1 5 1.21 0.05 10"])
  })
}

test "a loose photograph is brought just inside its limit, by keys three strips away" {
  with_options("--keys 8 --wear 0", () => {
    preset_row(["photo 1 4 2.16 0.30 39", "text 1 5 1.21 0.05 10"])
    keys = send("a", "KEYS")
    expect keys.lines()[..8].map(line => number_in(line, "opening"))
      == [880, 680, 488, 288, 88, 7, 207, 189]
    expect send("a", "RUN j 5000")
      == "OK filled printed=1075 job=j ordered=1000 good=1000 wasted=75"

    strips = send("a", "STRIPS j").lines()
    expect strips[3].contains(" density=1.87 ok ") and strips[4].contains(" density=1.26 ok ")
  })
}

test "a loose photograph beside strict text is filled at the edge of a narrow press" {
  with_small_press(() => {
    expect_row_filled(["text 1 1 1.14 0.02 10", "photo 1 2 2.10 0.10 4"])
  })
}

test "a job is filled whatever was printed before it" {
  flat: List<Str> = ["flat 1 1 1.20 0.05 50 50 50 50"]
  dark: List<Str> = ["a 1 1 2.33 0.05 11", "b 1 2 2.50 0.30 10", "c 1 3 1.73 0.05 10"]
  is_reprint = each(false, true)
  with_options("", () => {
    if is_reprint { expect_row_filled(dark) }
    expect_row_filled(flat)
    expect_row_filled(dark)
  })
}
