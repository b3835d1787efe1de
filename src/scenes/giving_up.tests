// Giving up, and the spoiled pages that CONFLICTS then lists.
import server/scenarios
import ../main { with_options, with_small_press }
import ./helpers {
  conflicts_without_densities, no_conflicts, preset_june, preset_row, send, send_all,
}

with scenarios

test "a RUN ends when the press gives up, and the next one tries again" {
  with_small_press(() => {
    preset_june("a", 500)
    for round in 1..20 {
      expect send("b", "SET 1 {round}\nRUN june 100").starts_with("OK\nOK paused ")
    }

    expect send("a", "SET 1 0\nRUN june 9999")
      == "OK\nOK gave_up printed=100 job=june ordered=500 good=0 wasted=2000"
    expect send("a", "RUN june 9999").contains("\nOK filled ")
  })
}

test "a worn press that gives up by itself names the page that was out" {
  with_options("--keys 6 --seed 3", () => {
    preset_row(["photo 1 1 1.42 0.05 76 69 88", "ad 1 4 1.40 0.05 24 33 11"])
    expect send("a", "RUN j 5000")
      .ends_with("\nOK gave_up printed=2000 job=j ordered=1000 good=0 wasted=2000")

    strips = send("a", "STRIPS j")
    expect strips.count(" ok ") == 5 and strips.lines()[3].contains(" density=1.46 dark ")
    expect send("a", "CONFLICTS j")
      == "spoiled ad strip=4 density=1.46 dark\n{no_conflicts} spoiled=1"
  })
}

// Keeps the press from ever taking a sample, with one ink too light and the other too dark.
fn with_press_that_gave_up(scenario: fn()) {
  with_options("--keys 2 --wear 0 --inks cyan,black", () => {
    send_all("a", [
      "JOB j 1000 2",
      "PAGE top 1 1 1.40 0.05 50 50 ink=cyan",
      "PAGE low 2 1 1.40 0.40 50 50 ink=cyan",
      "PAGE low 2 1 1.40 0.05 50 50 ink=black",
      "PRESET",
      "SET 1 250 ink=cyan",
      "SET 1 300 ink=black",
      "SET 2 300 ink=black",
    ])

    for round in 1..20 {
      expect send("a", "SET 2 {250 + round % 2} ink=cyan\nRUN j 100").starts_with("OK\nOK paused ")
    }

    expect send("a", "CONFLICTS j") == no_conflicts
    expect send("a", "SET 2 250 ink=cyan\nRUN j 100")
      == "OK\nOK gave_up printed=100 job=j ordered=1000 good=0 wasted=2000"
    scenario()
  })
}

test "after giving up, CONFLICTS lists each page and strip that was out on the last sheet" {
  // None of these prints a sheet, or changes a target.
  requests = each(
    "CONFLICTS j",
    "SET 1 314 ink=cyan\nLOCK 1 ink=cyan\nUNLOCK 1 ink=cyan\nSERVICE 1 ink=black",
    "TARGET j top 1.41 0.05 ink=black\nRUN k 1\nCANCEL k",
    "JOB k 1 1\nPAGE p 1 1 1.40 0.05 50 ink=cyan\nPRESET",
  )
  with_press_that_gave_up(() => {
    _ = send("b", requests)
    expect send("a", "CONFLICTS j") == """
      spoiled top strip=1 density=1.18 light ink=cyan
      spoiled top strip=2 density=1.18 light ink=cyan
      spoiled low strip=1 density=1.73 dark ink=black
      spoiled low strip=2 density=1.73 dark ink=black
      OK clashes=0 misses=0 basis=layout spoiled=4
      """
  })
}

test "spoiled pages are only listed until the next sheet, target or job" {
  requests = each(
    "RUN j 1",
    "TARGET j top 1.41 0.05 ink=cyan",
    "CANCEL j\nJOB j 1 1\nPAGE top 1 1 1.40 0.05 50 ink=cyan\nPRESET",
  )
  with_press_that_gave_up(() => {
    expect not send("b", requests).contains("ERR ")
    expect send("a", "CONFLICTS j") == no_conflicts
  })
}

// Cyan has a clash, and a miss that's due to its lock. Black's lock does no harm.
test "each ink lists its clashes, its misses, its locks and then its spoiled pages" {
  with_options("--keys 4 --wear 0 --inks cyan,black", () => {
    send_all("a", [
      "LOCK 4 ink=cyan",
      "LOCK 4 ink=black",
      "JOB j 10 2",
      "PAGE c 1 4 1.40 0.05 50 ink=cyan",
      "PAGE b 2 1 1.00 0.05 50 ink=cyan",
      "PAGE a 1 1 1.50 0.05 50 ink=cyan",
      "PAGE a 1 1 1.50 0.05 50 ink=black",
      "PRESET",
    ])

    for round in 1..=20 { _ = send("a", "SET 1 {round} ink=black\nRUN j 100") }

    expect conflicts_without_densities() == """
      clash b a strips=1 ink=cyan
      miss c strip=4 density=D light cause=locked ink=cyan
      locks keys=4 ink=cyan
      spoiled b strip=1 density=D dark ink=cyan
      spoiled a strip=1 density=D light ink=cyan
      spoiled c strip=4 density=D light ink=cyan
      spoiled a strip=1 density=D light ink=black
      OK clashes=1 misses=1 basis=layout spoiled=4
      """
  })
}
