// Drafting a job, and putting it on the press.
import tasks
import server/scenarios
import ../main { with_four_inks, with_options, with_small_press }
import ./helpers { preset_june, send, send_all }

with scenarios

test "PRESET opens each key to suit the pages in its strip" {
  with_small_press(() => {
    expect send("a", "STATUS") == "OK idle"
    preset_june("a", 500)
    expect send("b", "STATUS") == "OK open job=june ordered=500 good=0 wasted=0"
    expect send("b", "KEYS") == """
      key 1 opening=314 free
      key 2 opening=296 free
      key 3 opening=201 free
      key 4 opening=163 free
      OK keys=4 bend=200
      """
  })
}

test "a job waits in its draft until the one on the press is canceled" {
  with_small_press(() => {
    preset_june("a", 500)
    expect send("b", "JOB july 9 1\nPAGE cover 1 1 1.2 0.1 50") == "OK\nOK"
    expect send("b", "PRESET").starts_with("ERR busy ")
    expect send("a", "CANCEL july").starts_with("ERR no_such_job ")
    expect send("a", "CANCEL june") == "OK canceled job=june ordered=500 good=0 wasted=0"
    expect send("b", "PRESET\nSTATUS") == "OK\nOK open job=july ordered=9 good=0 wasted=0"
  })
}

test "a job isn't put on the press if one of its pages was refused" {
  with_small_press(() => {
    for (request, refusal) in [
      ("PAGE b 1 2 1.40 0.05", "arguments"),
      ("PAGE b 1 2 1.40 0.05 101", "bad_value"),
      ("PAGE b 1 2 2.51 0.05 10", "bad_value"),
      ("PAGE b 1 2 1.405 0.05 10", "bad_value"),
      ("PAGE b 1 2 1.40 -0.05 10", "bad_value"),
      ("PAGE b 1 2 1.40 0.41 10", "bad_value"),
      ("PAGE b,c 1 2 1.40 0.05 10", "bad_value"),
      ("PAGE b 1 4 1.40 0.05 10 10", "off_sheet"),
      ("PAGE b 2 2 1.40 0.05 10", "off_sheet"),
      ("PAGE b 1 1 1.40 0.05 10", "overlap"),
      ("PAGE a 1 2 1.40 0.05 10", "duplicate"),
      ("JOB other 0 1", "bad_value"),
      ("JOB other 5 17", "bad_value"),
    ] {
      expect send("a", "JOB june 5 1\nPAGE a 1 1 1.40 0.05 50") == "OK\nOK"
      expect send("a", request).starts_with("ERR {refusal} ")
      expect send("a", "PRESET").starts_with("ERR no_draft ")
    }

    expect send("a", "JOB june 5 1\nPRESET") == "OK\nERR no_pages the job has no pages"
    expect send("a", "STATUS") == "OK idle"
  })
}

test "a job isn't put on the press if one of a page's inks was refused" {
  with_four_inks("10", () => {
    for (request, refusal) in [
      ("PAGE gown 1 1 1.40 0.05 30 35 ink=cyan", "duplicate"),
      ("PAGE gown 1 1 1.40 0.05 30 35 35 ink=magenta", "mismatch"),
      ("PAGE text 1 2 1.75 0.08 12 15 ink=black", "overlap"),
      ("PAGE text 1 3 1.75 0.08 12 15", "arguments"),
      ("PAGE text 1 3 1.75 0.08 ink=black", "arguments"),
      ("PAGE text 1 3 1.75 0.08 12 15 ink=gold", "no_such_ink"),
    ] {
      expect send("a", "JOB j 1000 2\nPAGE gown 1 1 1.40 0.05 30 35 ink=cyan") == "OK\nOK"
      expect send("a", request).starts_with("ERR {refusal} ")
      expect send("a", "PRESET").starts_with("ERR no_draft ")
    }
  })
}

test "a draft is gone once any request is refused, or once it's preset" {
  with_options("--keys 4", () => {
    for name in ["a", "b"] { send_all(name, ["JOB j 5 1", "PAGE p 1 1 1.40 0.05 50"]) }

    expect send("a", "SET 5 1").starts_with("ERR no_such_key ")
    expect send("a", "PRESET").starts_with("ERR no_draft ")
    expect send("b", "PRESET") == "OK"
    expect send("b", "PRESET").starts_with("ERR no_draft ")
  })
}

test "when two clients preset at once, only one gets the press" {
  with_small_press(() => {
    for name in ["a", "b"] { _ = send(name, "JOB {name} 5 1\nPAGE p 1 1 1.40 0.05 50") }

    replies = simulate(only: [], () => tasks.map(["a", "b"], name => send(name, "PRESET")))
    winner = if replies[0] == "OK" { "a" } else { "b" }
    expect replies.count(reply => reply.starts_with("ERR busy ")) == 1
    expect send("c", "STATUS").starts_with("OK open job={winner} ")
  })
}
