// Starts the real main on a simulated network and clock, and tests its options. The other tests of
// the whole server are in scenes/, with a file for each subject.
import server/scenarios

with scenarios

// Starts a press that has the default options, apart from these, and runs `scenario` against it.
pub fn with_options(options: Str, scenario: fn()) {
  settings = "--listen 127.0.0.1:8090 {options}".words().map(word => Text(word))
  scenarios.run(main, settings: settings, scenario)
}

pub fn with_small_press(scenario: fn()) { with_options("--keys 4 --wear 0", scenario) }

pub fn with_four_inks(wear: Str, scenario: fn()) {
  with_options("--keys 4 --wear {wear} --inks cyan,magenta,yellow,black", scenario)
}

test "an option that's out of range is named, and the server doesn't start" {
  (option, value) = each(
    ("--keys", 0),
    ("--keys", 65),
    ("--bend", 0),
    ("--bend", 1001),
    ("--wear", 26),
    ("--delay", 0),
    ("--delay", 101),
  )
  scenarios.run(main, autostart: false, () => {
    ended = scenarios.run_command("--listen 127.0.0.1:8090 {option} {value}")
    expect ended.exit_code == 2 and ended.stdout == ""
    expect ended.stderr.lines()[0].contains(option)
  })
}

test "a bad list of inks is a bad option" {
  list = each("cyan,cyan", "cyan,,black", "a,b,c,d,e,f,g", "")
  with_small_press(() => {
    expect scenarios.run_command("--listen 127.0.0.1:8091 --inks={list}").exit_code == 2
  })
}
