// Setting and locking keys by hand.
import server/scenarios
import ../main { with_four_inks, with_small_press }
import ./helpers { keys_of, preset_four_colors, send }

with scenarios

test "the keys start shut" {
  with_small_press(() => {
    expect send("a", "KEYS") == """
      key 1 opening=0 free
      key 2 opening=0 free
      key 3 opening=0 free
      key 4 opening=0 free
      OK keys=4 bend=200
      """
  })
}

test "one client's lock holds against another's SET" {
  with_small_press(() => {
    expect send("a", "SET 1 300\nLOCK 1") == "OK\nOK"
    expect send("b", "SET 2 501") == "ERR locked that would move a locked key"
    expect send("b", "SET 2 500") == "OK"
    expect send("b", "KEYS") == """
      key 1 opening=300 locked
      key 2 opening=500 free
      key 3 opening=300 free
      key 4 opening=100 free
      OK keys=4 bend=200
      """

    expect send("a", "UNLOCK 1\nSET 2 501") == "OK\nOK"
  })
}

test "a key or an opening that's out of range is refused" {
  with_small_press(() => {
    for request in ["SET 0 1", "SET 1 1001", "SET 1 -1", "LOCK x", "LOCK 99999999999999999999"] {
      expect send("a", request).starts_with("ERR bad_value ")
    }

    for request in ["SET 5 1", "LOCK 5", "UNLOCK 5"] {
      expect send("a", request).starts_with("ERR no_such_key ")
    }
  })
}

test "SET, LOCK and TARGET need an ink, and act on no other" {
  with_four_inks("10", () => {
    preset_four_colors()
    expect send("a", "SET 2 600 ink=cyan\nLOCK 1 ink=cyan") == "OK\nOK"
    expect send("a", "SET 2 700 ink=cyan").starts_with("ERR locked ")
    expect send("a", "SET 2 700 ink=yellow") == "OK"
    for (request, refusal) in [
      ("SET 1 100", "arguments"),
      ("SET 1 ink=cyan", "arguments"),
      ("SET ink=cyan 1 100", "arguments"),
      ("LOCK", "arguments"),
      ("UNLOCK 1", "arguments"),
      ("TARGET j gown 1.40 0.05", "arguments"),
      ("KEYS ink=cyan", "arguments"),
      ("SET 1 100 ink=", "bad_value"),
      ("SET 1 100 ink=gold", "no_such_ink"),
      ("TARGET j text 1.40 0.05 ink=cyan", "no_such_ink"),
      ("TARGET j cover 1.40 0.05 ink=cyan", "no_such_page"),
    ] {
      expect send("a", request).starts_with("ERR {refusal} ")
    }

    expect keys_of("cyan") == "400L 600 400 200" and keys_of("yellow") == "500 700 500 300"
    expect keys_of("magenta") == "322 358 313 251" and keys_of("black") == "0 71 271 216"
  })
}
