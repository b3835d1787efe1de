// Servicing a key.
import tasks
import server/scenarios
import ../main { with_four_inks, with_options }
import ./helpers {
  keys_of, no_conflicts, no_conflicts_by_sample, number_in, preset_four_colors, send, sheets_in,
}

with scenarios

fn service_all_keys(ink: Str) {
  for key in 1..=4 { expect send("a", "SERVICE {key} ink={ink}") == "OK" }
}

test "a press whose keys have all been serviced wastes as little as an unworn one" {
  with_four_inks("10", () => {
    for ink in ["cyan", "magenta", "yellow", "black"] { service_all_keys(ink) }

    expect send("a", "STATUS") == "OK idle"
    preset_four_colors()
    expect send("a", "RUN j 5000")
      == "OK filled printed=1043 job=j ordered=1000 good=1000 wasted=43"
  })
}

test "servicing one ink's keys leaves the other inks worn" {
  with_four_inks("25", () => {
    service_all_keys("magenta")
    preset_four_colors()
    expect send("a", "RUN j 5000") == """
      corrected sheet=181 sample=151 keys=4 ink=cyan
      corrected sheet=181 sample=151 keys=4 ink=yellow
      corrected sheet=181 sample=151 keys=3 ink=black
      OK filled printed=1195 job=j ordered=1000 good=1000 wasted=195
      """
  })
}

test "a locked key can be serviced, again and again, and keeps its opening and its lock" {
  with_four_inks("10", () => {
    expect send("a", "SET 2 600 ink=cyan\nLOCK 2 ink=cyan") == "OK\nOK"
    before = send("a", "KEYS")
    expect send("a", "SERVICE 2 ink=cyan\nSERVICE 2 ink=cyan") == "OK\nOK"
    expect send("a", "KEYS") == before and keys_of("cyan") == "400 600L 400 200"
    for ink in ["magenta", "yellow", "black"] { expect keys_of(ink) == "0 0 0 0" }
  })
}

test "servicing an unworn key during a job changes no count, and wastes nothing" {
  with_four_inks("0", () => {
    preset_four_colors()
    _ = send("a", "RUN j 500")
    expect send("a", "SERVICE 1 ink=black") == "OK"
    expect send("a", "STATUS") == "OK open job=j ordered=1000 good=457 wasted=43"
    expect send("a", "RUN j 5000") == "OK filled printed=543 job=j ordered=1000 good=1000 wasted=43"
  })
}

test "SERVICE is refused just as LOCK is, and the connection stays open" {
  with_four_inks("10", () => {
    for (arguments, refusal) in [
      ("5 ink=cyan", "no_such_key"),
      ("0 ink=cyan", "bad_value"),
      ("all ink=cyan", "bad_value"),
      ("1 ink=", "bad_value"),
      ("1 ink=gold", "no_such_ink"),
      ("0 ink=gold", "no_such_ink"),
      ("", "arguments"),
      ("1", "arguments"),
      ("ink=cyan", "arguments"),
      ("1 2 ink=cyan", "arguments"),
    ] {
      reply = send("a", "SERVICE {arguments}")
      expect reply.starts_with("ERR {refusal} ") and reply == send("a", "LOCK {arguments}")
    }
  })
}

// Fills the flat job with no correction. Returns each strip's opening and density, as in
// "314:1.40".
fn fill_flat_job() -> Text {
  expect send("a", "JOB f 1000 1\nPAGE flat 1 1 1.40 0.40 50 50 50 50\nPRESET") == "OK\nOK\nOK"
  expect send("a", "RUN f 5000").starts_with("OK filled ")
  reply = send("a", "STRIPS f")
  densities = reply.words().filter_map(word => word.strip_prefix("density="))
  List.filled_by(4, i => "{number_in(reply.lines()[i], "opening")}:{densities[i]}").join(" ")
}

test "without --inks, keys are serviced one at a time, and stay so for later jobs" {
  with_options("--keys 4 --wear 25", () => {
    expect send("a", "SERVICE 1 ink=black").starts_with("ERR arguments ")
    expect send("a", "SERVICE 1") == "OK"
    expect fill_flat_job() == "314:1.40 314:1.41 315:1.42 314:1.36"
    expect send("a", "SERVICE 2\nSERVICE 3\nSERVICE 4") == "OK\nOK\nOK"
    expect fill_flat_job() == "314:1.40 314:1.40 315:1.40 314:1.40"
  })
}

test "a SERVICE that's refused repairs nothing" {
  with_options("--keys 4 --wear 25", () => {
    expect send("a", "SERVICE 1 ink=black").starts_with("ERR arguments ")
    expect send("a", "SERVICE 5").starts_with("ERR no_such_key ")
    expect fill_flat_job() == "314:1.48 314:1.43 315:1.42 314:1.36"
  })
}

// Sheet 151 is being measured when the key is serviced.
test "repairing a key of one ink makes every ink wait, unless it had been serviced before" {
  (key, sample) = each((2, 321), (1, 151))
  with_four_inks("10", () => {
    expect send("a", "SERVICE 1 ink=black") == "OK"
    preset_four_colors()
    expect send("a", "RUN j 170").starts_with("OK paused ")
    expect send("b", "SERVICE {key} ink=black") == "OK"
    expect send("a", "RUN j 5000")
      .starts_with("corrected sheet={sample + 30} sample={sample} keys=4 ink=magenta\nOK filled ")
  })
}

test "CONFLICTS doesn't go by a sample from before a repair" {
  with_four_inks("10", () => {
    preset_four_colors()
    _ = send("a", "RUN j 500")
    expect send("a", "CONFLICTS j") == no_conflicts_by_sample
    expect send("a", "SERVICE 2 ink=magenta") == "OK"
    expect send("a", "CONFLICTS j") == no_conflicts
  })
}

test "clients may service keys during a RUN, and the next job is printed as if none were worn" {
  inks = ["cyan", "magenta", "yellow", "black"]
  with_four_inks("25", () => {
    preset_four_colors()
    replies = simulate(only: [], () => tasks.map_index(5, i => {
      ink = inks.get(i) else return send("runner", "RUN j 600")
      send(ink, List.filled_by(4, key => "SERVICE {key + 1} ink={ink}").join("\n"))
    }))

    expect replies[..4].all(reply => reply == "OK\nOK\nOK\nOK")
    last = send("a", "RUN j 9999")
    expect last.contains("OK filled ") and sheets_in(last) == 600 + number_in(last, "printed")

    preset_four_colors()
    expect send("a", "RUN j 5000").starts_with("OK filled ")
    expect send("a", "STRIPS j").lines()[4].contains(" density=1.42 ok ")
  })
}
