// How several inks are named, preset, worn and corrected together.
import tasks
import server/scenarios
import ../main { with_four_inks, with_options, with_small_press }
import ./helpers { keys_of, number_in, preset_four_colors, send, sheets_in }

with scenarios

test "each ink is preset from its own pages, and one that no page uses is shut" {
  with_four_inks("0", () => {
    preset_four_colors()
    keys = send("a", "KEYS")
    expect keys.starts_with("key 1 opening=182 free ink=cyan\n") and keys.lines().size == 17
    expect keys.ends_with("\nkey 4 opening=216 free ink=black\nOK keys=4 bend=200")
    expect keys_of("cyan") == "182 192 192 182" and keys_of("magenta") == "322 358 313 251"
    expect keys_of("yellow") == "197 213 166 144" and keys_of("black") == "0 71 271 216"
    expect send("a", "RUN j 5000")
      == "OK filled printed=1043 job=j ordered=1000 good=1000 wasted=43"

    strips = send("a", "STRIPS j").lines()
    expect strips[4]
      == "strip 1 opening=322 coverage=50.0 density=1.42 ok min=1.40 max=1.45 pages=gown,face ink=magenta"
    expect strips[12] == "strip 1 opening=0 coverage=0.0 density=0.58 blank ink=black"
    expect strips[16..] == ["OK sheet=1043"]

    expect send("a", "JOB k 500 1\nPAGE text 1 1 1.75 0.08 12 15 12 15 ink=black\nPRESET")
      == "OK\nOK\nOK"
    expect keys_of("black") == "238 254 238 254"
    for ink in ["cyan", "magenta", "yellow"] { expect keys_of(ink) == "0 0 0 0" }
    expect send("a", "RUN k 5000") == "OK filled printed=533 job=k ordered=500 good=500 wasted=33"
  })
}

test "every ink that needs it is corrected from the same sample" {
  with_four_inks("25", () => {
    preset_four_colors()
    expect send("a", "RUN j 5000") == """
      corrected sheet=181 sample=151 keys=4 ink=cyan
      corrected sheet=181 sample=151 keys=4 ink=magenta
      corrected sheet=181 sample=151 keys=4 ink=yellow
      corrected sheet=181 sample=151 keys=3 ink=black
      corrected sheet=362 sample=332 keys=4 ink=magenta
      OK filled printed=1372 job=j ordered=1000 good=1000 wasted=372
      """
  })
}

test "moving a key of one ink makes the others wait too" {
  (opening, sample, wasted) = each((1, 251, 294), (0, 151, 194))  // The key is already at 0.
  with_four_inks("10", () => {
    preset_four_colors()
    expect send("a", "RUN j 100").starts_with("OK paused ")
    expect send("a", "SET 1 {opening} ink=black") == "OK"
    expect send("a", "RUN j 5000") == """
      corrected sheet={sample + 30} sample={sample} keys=4 ink=magenta
      OK filled printed={900 + wasted} job=j ordered=1000 good=1000 wasted={wasted}
      """
  })
}

test "one ink's lock stalls the run, and no other ink moves until it's freed" {
  with_four_inks("10", () => {
    expect send("a", "LOCK 4 ink=black") == "OK"
    preset_four_colors()
    expect send("a", "RUN j 5000") == "OK stalled printed=181 job=j ordered=1000 good=0 wasted=181"
    expect send("a", "STRIPS j").lines()[4].contains(" light ")
    expect keys_of("magenta") == "322 358 313 251"
    expect send("a", "CONFLICTS j") == """
      miss text strip=4 density=0.95 light cause=locked ink=black
      locks keys=4 ink=black
      OK clashes=0 misses=1 basis=sample
      """

    expect send("a", "UNLOCK 4 ink=black") == "OK"
    expect send("a", "RUN j 5000") == """
      corrected sheet=211 sample=181 keys=4 ink=magenta
      corrected sheet=211 sample=181 keys=4 ink=black
      OK filled printed=1086 job=j ordered=1000 good=1000 wasted=267
      """
  })
}

test "clients that work different inks during a RUN don't disturb each other's" {
  with_four_inks("0", () => {
    preset_four_colors()
    requests = [
      "RUN j 600",
      "SET 1 260 ink=cyan\nLOCK 3 ink=cyan",
      "TARGET j text 1.50 0.05 ink=black",
      "LOCK 1 ink=yellow",
    ]
    replies = simulate(only: [], () => tasks.map_index(4, i => send("client-{i}", requests[i])))
    last = send("a", "RUN j 9999")
    expect last.contains("OK filled ")
    expect sheets_in(last) == number_in(replies[0], "printed") + number_in(last, "printed")

    // The two inks that were changed are corrected, and no other.
    corrections = "{replies[0]}\n{last}"
    expect corrections.contains("ink=cyan") and corrections.contains("ink=black")
    expect keys_of("magenta") == "322 358 313 251" and keys_of("yellow") == "197L 213 166 144"
    expect keys_of("cyan").contains(" 192L ")
  })
}

// Returns the strips of a worn press's fiftieth sheet, on which only that ink is used.
fn worn_strips(options: [Text], ink: Str) -> List<Text> {
  scenarios.kill()
  scenarios.start(["--listen", "127.0.0.1:8090", "--keys", "4", "--wear", "25"] + options)
  _ = send(options[0], "JOB j 99 1\nPAGE p 1 1 1.40 0.05 50 50 50 50{ink}\nPRESET\nRUN j 50")
  reply = send(options[0], "STRIPS j")
  reply.lines().filter_map(line => line.strip_suffix("pages=p{ink}").map(rest => Text(rest)))
}

test "the second ink is worn as with the next seed" {
  (seed, next) = each((7, 8), (Int.max_value(), Int.min_value()))
  with_small_press(() => {
    alone = worn_strips(["--seed={next}"], "")
    expect alone.size == 4 and worn_strips(["--seed={seed}", "--inks=a,b"], " ink=b") == alone
  })
}

test "a press's only ink is named if it was given a name" {
  with_options("--inks black", () => {
    expect send("a", "KEYS").starts_with("key 1 opening=0 free ink=black\n")
    expect send("a", "SET 1 5").starts_with("ERR arguments ")
  })
}

test "without --inks, ink= is a word like any other" {
  with_small_press(() => {
    expect send("a", "SET 1 5 ink=black").starts_with("ERR arguments ")
    expect send("a", "PAGE a 1 1 1.40 0.05 50 ink=black").starts_with("ERR bad_value ")
  })
}
