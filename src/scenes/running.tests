// Printing a job, correcting it and stalling.
import tasks
import server/scenarios
import ../main { with_options, with_small_press }
import ./helpers { no_conflicts, no_conflicts_by_sample, number_in, preset_june, send, sheets_in }

with scenarios

test "sheets are wasted until the ink arrives, and then the order is filled" {
  with_small_press(() => {
    preset_june("a", 500)
    expect send("a", "STRIPS june").contains(" density=- unprinted ")
    expect send("a", "RUN june 20") == "OK paused printed=20 job=june ordered=500 good=0 wasted=20"
    expect send("a", "STRIPS june") == """
      strip 1 opening=314 coverage=50.0 density=1.18 light min=1.35 max=1.45 pages=photo,text
      strip 2 opening=296 coverage=45.0 density=1.14 light min=1.35 max=1.45 pages=photo,text
      strip 3 opening=201 coverage=20.0 density=1.01 light min=1.35 max=1.45 pages=photo,text
      strip 4 opening=163 coverage=10.0 density=0.91 light min=1.35 max=1.45 pages=photo,text
      OK sheet=20
      """

    expect send("a", "RUN june 9999")
      == "OK filled printed=521 job=june ordered=500 good=500 wasted=41"
    expect send("a", "STRIPS june").contains(" density=1.40 ok ")
    expect send("a", "RUN june 1") == "OK filled printed=0 job=june ordered=500 good=500 wasted=41"
    expect send("a", "RUN july 1").starts_with("ERR no_such_job ")

    // The next job needs no CANCEL, and finds the rollers already inked.
    preset_june("a", 7)
    expect send("a", "RUN june 99") == "OK filled printed=7 job=june ordered=7 good=7 wasted=0"
  })
}

test "clients that run a job at once print no more than its order between them" {
  with_small_press(() => {
    preset_june("a", 3000)
    replies = simulate(only: [], () => tasks.map_index(3, i => send("client-{i}", "RUN june 2000")))
    expect replies.sum(reply => number_in(reply, "printed")) == 3041
    expect send("a", "STATUS") == "OK filled job=june ordered=3000 good=3000 wasted=41"
  })
}

test "a RUN doesn't carry on into a new job of the same name" {
  with_small_press(() => {
    preset_june("a", 100_000)
    replacement = "CANCEL june\nJOB june 100000 1\nPAGE cover 1 1 1.40 0.05 50\nPRESET"
    (ran, replaced) = simulate(only: [], () => {
      tasks.all(() => send("a", "RUN june 3000"), () => send("b", replacement))
    })

    status = send("c", "STATUS")
    old_sheets = number_in(replaced, "good") + number_in(replaced, "wasted")
    new_sheets = number_in(status, "good") + number_in(status, "wasted")
    if ran.starts_with("ERR no_such_job ") {
      expect old_sheets < 3000 and new_sheets == 0
    } else {
      expect (old_sheets, new_sheets) is (3000, 0) | (0, 3000)
    }
  })
}

test "worn keys are corrected from a late sample" {
  with_options("--keys 4 --wear 25", () => {
    preset_june("a", 500)
    expect send("a", "RUN june 9999") == """
      corrected sheet=181 sample=151 keys=4
      OK filled printed=692 job=june ordered=500 good=500 wasted=192
      """
  })
}

test "the longer a sample takes to measure, the later its correction and the more is wasted" {
  (delay, sheet, printed, wasted) = each((1, 152, 663, 163), (100, 251, 762, 262))
  with_options("--keys 4 --wear 25 --delay {delay}", () => {
    preset_june("a", 500)
    expect send("a", "RUN june 9999") == """
      corrected sheet={sheet} sample=151 keys=4
      OK filled printed={printed} job=june ordered=500 good=500 wasted={wasted}
      """
  })
}

test "a key that's set by hand makes the press wait for a new sample" {
  with_small_press(() => {
    preset_june("a", 5000)
    expect send("a", "RUN june 200").starts_with("OK paused ")
    expect send("b", "SET 1 400") == "OK"

    // The sample from sheet 351 shows that mistake, but a second one is made while it's measured.
    expect send("a", "RUN june 180").starts_with("OK paused ")
    expect send("b", "SET 4 100") == "OK"
    expect send("a", "RUN june 9999").starts_with("corrected sheet=561 sample=531 ")
  })
}

test "a job that can't be printed stalls, long before its RUN is over" {
  with_small_press(() => {
    expect send("a", "LOCK 2") == "OK"
    preset_june("a", 500)
    expect send("a", "RUN june 9999")
      == "OK stalled printed=181 job=june ordered=500 good=0 wasted=181"
  })
}

// Sheet 151 reads 1.27, but the ink is still creeping up, and from sheet 178 it reads 1.28.
test "a job isn't stalled by a sample that was a hair from settled" {
  with_small_press(() => {
    for key in 1..=4 { expect send("a", "SET {key} 114\nLOCK {key}") == "OK\nOK" }

    expect send("a", "JOB june 500 1\nPAGE text 1 1 1.33 0.05 1 1 1 1\nPRESET") == "OK\nOK\nOK"
    expect send("a", "RUN june 190")
      == "OK paused printed=190 job=june ordered=500 good=13 wasted=177"
    expect send("a", "CONFLICTS june") == no_conflicts
    expect send("a", "RUN june 9999").starts_with("OK filled ")
    expect send("a", "CONFLICTS june") == no_conflicts_by_sample
  })
}

test "a job that really is a hair out stalls at a second look, and is then reported" {
  with_small_press(() => {
    for key in 1..=4 { expect send("a", "SET {key} 114\nLOCK {key}") == "OK\nOK" }

    expect send("a", "JOB june 500 1\nPAGE text 1 1 1.21 0.05 1 1 1 1\nPRESET") == "OK\nOK\nOK"
    expect send("a", "RUN june 9999")
      == "OK stalled printed=331 job=june ordered=500 good=38 wasted=293"
    expect send("a", "CONFLICTS june").ends_with("\nOK clashes=0 misses=4 basis=sample")
  })
}

test "clients that run a hopeless job at once are each stopped" {
  with_small_press(() => {
    expect send("a", "LOCK 2") == "OK"
    preset_june("a", 500)
    replies = simulate(only: [], () => tasks.map_index(3, i => send("client-{i}", "RUN june 9999")))
    expect replies.all(reply => reply.starts_with("OK stalled "))
    expect replies.map(reply => number_in(reply, "printed")).sorted() == [30, 30, 181]
    expect send("a", "STATUS") == "OK open job=june ordered=500 good=0 wasted=241"
  })
}

test "a change during another client's RUN isn't corrected from an older sample" {
  (change, wait) = each(("SET 1 400", 150), ("TARGET june photo 1.50 0.04", 0))
  with_small_press(() => {
    preset_june("a", 100_000)
    (ran, changed) = simulate(only: [], () => {
      tasks.all(() => send("a", "RUN june 5000"), () => send("b", "STATUS\n{change}\nSTATUS"))
    })

    // The change may have come after the first RUN, so a second one follows.
    lines = "{ran}\n{send("a", "RUN june 500")}".lines().map(line => Text(line))
    [correction] = lines.filter(line => line.starts_with("corrected ")) else panic("{lines}")
    first_usable = number_in(correction, "sample") - wait
    expect sheets_in(changed.lines()[0]) < first_usable <= max(sheets_in(changed), 150) + 1
  })
}
