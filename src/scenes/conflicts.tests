// The clash, miss and locks lines of CONFLICTS. Its spoiled lines are in giving_up.tests.
import server/scenarios
import ../main { with_four_inks, with_options, with_small_press }
import ./helpers {
  conflicts_without_densities, no_conflicts, no_conflicts_by_sample, number_in, preset_june,
  preset_row, send, send_all, solid_and_text,
}

with scenarios

// ## Clashes and misses

test "a photograph that's enriched too far clashes with the text below it" {
  with_small_press(() => {
    preset_june("a", 500)
    expect send("a", "CONFLICTS june") == no_conflicts
    _ = send("a", "TARGET june photo 1.60 0.05")
    expect send("a", "CONFLICTS june")
      == "clash photo text strips=1,2,3,4\nOK clashes=1 misses=0 basis=layout"

    reply = send("a", "RUN june 9999")
    expect reply.contains("\nOK stalled ") and number_in(reply, "good") == 0
    expect send("a", "STRIPS june").contains(" clash min=1.55 max=1.48 pages=photo,text\n")
  })
}

test "a solid beside light text is reported before any paper is wasted, and again by its sample" {
  with_small_press(() => {
    _ = send("a", "JOB june 500 1\nPAGE solid 1 1 1.60 0.05 100 100\nPAGE text 1 3 1.20 0.05 5 5")
    expect send("a", "PRESET") == "OK"
    expect send("a", "CONFLICTS june") == """
      miss solid strip=1 density=1.43 light cause=blade
      miss solid strip=2 density=1.14 light cause=blade against=text
      miss text strip=3 density=1.26 dark cause=blade against=solid
      OK clashes=0 misses=3 basis=layout
      """

    expect send("a", "RUN june 9999")
      == "OK stalled printed=181 job=june ordered=500 good=0 wasted=181"
    expect send("a", "CONFLICTS june").ends_with("\nOK clashes=0 misses=3 basis=sample")
  })
}

test "pages that can be printed aren't blamed because of others, 19 strips away, that can't" {
  printable: List<Str> = [
    "a 1 1 1.73 0.05 10",
    "b 1 2 2.23 0.05 9",
    "c 1 4 2.34 0.20 10",
    "d 1 5 1.49 0.05 10",
    "e 1 8 1.08 0.20 100",
  ]
  miss = "miss solid strip=23 density=D light cause=blade against=text"
  with_options("--wear 0", () => {
    preset_row(printable + solid_and_text)
    expect conflicts_without_densities() == "{miss}\nOK clashes=0 misses=1 basis=layout"
    expect send("a", "RUN j 5000").contains("OK stalled ")
    expect conflicts_without_densities() == "{miss}\nOK clashes=0 misses=1 basis=sample"
  })
}

test "conflicts come ink by ink, with pages in the order of that ink's lines, and are totaled" {
  with_four_inks("0", () => {
    send_all("a", [
      "LOCK 4 ink=cyan",
      "LOCK 4 ink=black",
      "JOB j 10 2",
      "PAGE b 2 1 1.00 0.05 50 ink=black",
      "PAGE a 1 1 1.50 0.05 50 ink=black",
      "PAGE a 1 1 1.50 0.05 50 ink=cyan",
      "PAGE b 2 1 1.00 0.05 50 ink=cyan",
      "PAGE c 1 4 2.50 0.05 50 ink=cyan",
      "PAGE c 1 4 2.50 0.05 50 ink=black",
      "PRESET",
    ])

    expect send("a", "CONFLICTS j") == """
      clash a b strips=1 ink=cyan
      miss c strip=4 density=0.71 light cause=locked ink=cyan
      locks keys=4 ink=cyan
      clash b a strips=1 ink=black
      miss c strip=4 density=0.71 light cause=locked ink=black
      locks keys=4 ink=black
      OK clashes=2 misses=2 basis=layout
      """
  })
}

test "the basis is the layout if any one ink's sample is too close to call" {
  ink = each("cyan", "black")
  with_four_inks("0", () => {
    for key in 1..=4 {
      _ = send("a", "SET {key} 114 ink={ink}\nLOCK {key} ink={ink}")
    }

    _ = send("a", "JOB j 500 1\nPAGE text 1 1 1.33 0.05 1 1 1 1 ink={ink}\nPRESET")
    expect send("a", "RUN j 190") == "OK paused printed=190 job=j ordered=500 good=13 wasted=177"
    expect send("a", "CONFLICTS j") == no_conflicts
    expect send("a", "RUN j 9999").starts_with("OK filled ")
    expect send("a", "CONFLICTS j") == no_conflicts_by_sample
  })
}

// ## Locks that spoil a job

test "a lock beside a photograph is named, along with the ink's other locks" {
  with_options("", () => {
    expect send("a", "LOCK 24\nLOCK 5") == "OK\nOK"
    preset_row(["photo 1 1 1.40 0.05 70 80 80 70"])
    before = send("a", "KEYS")
    expect conflicts_without_densities() == """
      miss photo strip=3 density=D light cause=blade
      miss photo strip=4 density=D light cause=blade
      locks keys=5,24
      OK clashes=0 misses=2 basis=layout
      """

    expect send("a", "KEYS") == before
    expect send("a", "UNLOCK 5\nCONFLICTS j") == "OK\n{no_conflicts}"
    expect send("a", "RUN j 5000").contains("OK filled ")
  })
}

test "a lock is named when the miss is in another page, before a stall and after it" {
  with_options("--keys 5 --wear 0", () => {
    expect send("a", "SET 3 346\nLOCK 3") == "OK\nOK"
    preset_row(["left 1 1 1.40 0.30 56 48", "photo 1 3 1.40 0.05 35", "right 1 4 1.40 0.30 36 35"])
    lines = "miss left strip=2 density=D light cause=bleed against=photo\nlocks keys=3"
    expect conflicts_without_densities() == "{lines}\nOK clashes=0 misses=1 basis=layout"
    expect send("a", "RUN j 5000").contains("OK stalled ")
    expect conflicts_without_densities() == "{lines}\nOK clashes=0 misses=1 basis=sample"
    expect send("a", "UNLOCK 3\nRUN j 5000").contains("OK filled ")
  })
}

test "no lock is named if unlocking wouldn't help" {
  with_options("--wear 0", () => {
    expect send("a", "LOCK 1") == "OK"
    preset_row(solid_and_text)
    expect conflicts_without_densities() == """
      miss solid strip=23 density=D light cause=blade against=text
      OK clashes=0 misses=1 basis=layout
      """
  })
}

test "no lock is named until unlocking would clear all of the misses" {
  photo_misses = """
    miss photo strip=3 density=1.30 light cause=blade
    miss photo strip=4 density=0.97 light cause=blade
    """
  with_options("--wear 0", () => {
    expect send("a", "LOCK 5") == "OK"
    preset_row(["photo 1 1 1.40 0.05 70 80 80 70"] + solid_and_text)
    expect send("a", "CONFLICTS j") == """
      {photo_misses}
      miss solid strip=23 density=1.37 light cause=blade against=text
      OK clashes=0 misses=3 basis=layout
      """

    expect send("a", "TARGET j solid 1.00 0.40") == "OK affected=0"
    expect send("a", "CONFLICTS j")
      == "{photo_misses}\nlocks keys=5\nOK clashes=0 misses=2 basis=layout"
  })
}
