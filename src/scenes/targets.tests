// Changing a page's color.
import server/scenarios
import ../main { with_four_inks, with_options, with_small_press }
import ./helpers { preset_four_colors, preset_june, send, send_all }

with scenarios

test "enriching a photograph darkens the text below it" {
  with_small_press(() => {
    preset_june("a", 5000)
    expect send("a", "RUN june 200")
      == "OK paused printed=200 job=june ordered=5000 good=159 wasted=41"
    expect send("b", "TARGET june photo 1.50 0.04") == "affects text strips=1,2,3,4\nOK affected=1"

    // The old color is now waste. The text accepts up to 1.48, so the press aims for 1.47.
    expect send("a", "RUN june 40") == """
      corrected sheet=231 sample=201 keys=4
      OK paused printed=40 job=june ordered=5000 good=159 wasted=81
      """
    expect send("a", "RUN june 9999").starts_with("OK filled ")
    lines = send("a", "STRIPS june").lines()
    expect lines.count(line => line.contains(" density=1.47 ok min=1.46 max=1.48 ")) == 4
  })
}

test "a new target only affects pages in its own ink" {
  with_four_inks("0", () => {
    preset_four_colors()
    expect send("a", "RUN j 500").ends_with(" good=457 wasted=43")
    expect send("a", "TARGET j gown 1.60 0.05 ink=magenta")
      == "affects face strips=1,2 ink=magenta\nOK affected=1"
    expect send("a", "CONFLICTS j")
      == "clash gown face strips=1,2 ink=magenta\nOK clashes=1 misses=0 basis=sample"
    _ = send("a", "TARGET j gown 1.45 0.05 ink=magenta")
    expect send("a", "TARGET j gown 1.60 0.05 ink=cyan") == "OK affected=0"
    expect send("a", "RUN j 5000") == """
      corrected sheet=531 sample=501 keys=4 ink=cyan
      OK filled printed=597 job=j ordered=1000 good=1000 wasted=97
      """
  })
}

test "TARGET needs the names of the job and one of its pages" {
  with_small_press(() => {
    expect send("a", "TARGET june photo 1.5 0.05").starts_with("ERR no_such_job ")
    preset_june("a", 5)
    expect send("a", "TARGET july photo 1.5 0.05").starts_with("ERR no_such_job ")
    expect send("a", "TARGET june cover 1.5 0.05").starts_with("ERR no_such_page ")
  })
}

test "a page has an ink that it was given with no coverage, and its filled job can be canceled" {
  with_options("--keys 2 --wear 0 --inks cyan,black", () => {
    send_all("a", ["JOB j 5 1", "PAGE p 1 1 1.40 0.05 0 0 ink=cyan", "PRESET"])
    expect send("a", "TARGET j p 2.00 0.00 ink=cyan") == "OK affected=0"
    expect send("a", "TARGET j p 2.00 0.00 ink=black").starts_with("ERR no_such_ink ")
    expect send("a", "RUN j 9") == "OK filled printed=5 job=j ordered=5 good=5 wasted=0"
    expect send("a", "CANCEL j") == "OK canceled job=j ordered=5 good=5 wasted=0"
    expect send("a", "STATUS") == "OK idle"
  })
}
