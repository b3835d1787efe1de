// The requests, replies and jobs that several files of scenes share.
import server/scenarios { write_bytes }

// Sends a request on the named connection, which stays open, and returns the reply.
pub fn send(connection: Str, request: Str) -> Text {
  write_bytes(connection, "{request}\n", 10s).bytes().utf8_lossy().trim_end()
}

// Sends each request in turn, and expects a plain OK to each.
pub fn send_all(connection: Str, requests: [Str]) {
  for request in requests { expect send(connection, request) == "OK" }
}

// Returns the number after the last `name=` in a reply.
pub fn number_in(reply: Str, name: Str) -> Int {
  values = reply.words().filter_map(word => word.strip_prefix("{name}="))
  values.last()?.to_int() else panic("there's no {name} in {reply}")
}

pub fn sheets_in(status: Str) -> Int { number_in(status, "good") + number_in(status, "wasted") }

// Returns one ink's openings, as in "400L 600 400 200", where L marks a locked key.
pub fn keys_of(ink: Str) -> Text {
  reply = send("a", "KEYS")
  lines = reply.lines().filter(line => line.ends_with(" ink={ink}"))
  lines
    .map(line => "{number_in(line, "opening")}{if line.contains(" locked ") { "L" } else { "" }}")
    .join(" ")
}

pub const no_conflicts = "OK clashes=0 misses=0 basis=layout"
pub const no_conflicts_by_sample = "OK clashes=0 misses=0 basis=sample"

// Returns what CONFLICTS says of the job j, with each miss's density shown as D.
pub fn conflicts_without_densities() -> Text {
  reply = send("a", "CONFLICTS j")
  words =
    reply.split(' ').map(word => if word.starts_with("density=") { "density=D" } else { word })
  words.join(" ")
}

// ## Jobs

// Puts a job on the press, with a photograph above some text.
pub fn preset_june(connection: Str, copies: Int) {
  send_all(connection, [
    "JOB june {copies} 2",
    "PAGE photo 1 1 1.40 0.05 90 80 30 10",
    "PAGE text 2 1 1.40 0.08 10 10 10 10",
    "PRESET",
  ])
}

pub fn preset_four_colors() {
  send_all("a", [
    "JOB j 1000 2",
    "PAGE gown 1 1 1.40 0.05 30 35 35 30 ink=cyan",
    "PAGE gown 1 1 1.45 0.05 70 85 90 60 ink=magenta",
    "PAGE gown 1 1 1.05 0.05 50 60 60 45 ink=yellow",
    "PAGE face 2 1 1.40 0.05 30 35 ink=magenta",
    "PAGE face 2 1 1.00 0.05 40 45 ink=yellow",
    "PAGE text 2 3 1.75 0.08 12 15 ink=black",
    "PRESET",
  ])
}

// Presets 1,000 copies of one row of pages, as the job j.
pub fn preset_row(pages: [Str]) {
  expect send("a", "JOB j 1000 1") == "OK"
  for page in pages { expect send("a", "PAGE {page}") == "OK" }

  expect send("a", "PRESET") == "OK"
}

pub const solid_and_text: List<Str> = ["solid 1 23 2.00 0.05 100", "text 1 24 1.00 0.05 10"]
