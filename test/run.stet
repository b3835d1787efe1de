// Works the built server over real sockets, with the largest press, layout and order that it takes.
// PROGRAM is its path, and PORT is a free port.
import exec
import net
import settings
import server/listener

type Density = Decimal(2)

// Returns the lines of the next reply. The last of them has to begin with OK.
fn receive(edit client: listener.Connection) -> List<Text> {
  var lines = List<Text>()
  loop {
    line = client.read_line(4096).utf8_lossy()
    if line.starts_with("ERR") { panic("a request was refused: {line}") }
    lines.push(line)
    if line.starts_with("OK") { return lines }
  }
}

fn ask(edit client: listener.Connection, request: Str) -> List<Text> {
  client.send("{request}\n")
  receive(edit client)
}

fn check_ending(reply: [Text], start: Str) {
  last = reply[reply.size - 1]
  if not last.starts_with(start) { panic("expected {start}, but got {last}") }
}

// Presets 16 rows of 64 pages, with the longest names. Each row is `step` darker than the last.
// A page has a line for each of the endings, which name its inks.
fn preset_largest(edit client: listener.Connection, step: Density, endings: [Text] = [""]) {
  _ = ask(edit client, "JOB big 10000000 16")
  for row in 1..=16 {
    for strip in 1..=64 {
      name = "{row}-{strip}".pad_start(64, 'p')
      coverage = 1 + (row * 37 + strip * strip) % 100
      line = "PAGE {name} {row} {strip} {step * row + 0.70} 0.05 {coverage}"
      for ending in endings { _ = ask(edit client, "{line}{ending}") }
    }
  }

  _ = ask(edit client, "PRESET")
}

fn main() {
  port = settings.port("PORT") else panic("PORT isn't set")
  work_one_ink(port)
  work_six_inks(port + 1)
}

fn start_server(port: net.Port, options: [Text]) -> exec.Child {
  program = Env.get("PROGRAM") else panic("PROGRAM isn't set")
  arguments = ["--listen", "127.0.0.1:{port}", "--keys", "64", "--wear", "25", "--delay", "100"]
  command = exec.any_program(program, arguments + options)
  :started(server) = exec.start(command, exec.Start { output: :pipe, error: :inherit })
    else panic("the server didn't start")
  if Exec.stream(server, :output)?.next() is none { panic("the server didn't start") }
  server
}

fn work_one_ink(port: net.Port) {
  server = start_server(port, [])
  (first, second) = (net.connect("127.0.0.1", port), net.connect("127.0.0.1", port))
  var producer = listener.wrap_outgoing(first.id(), 5m)
  var operator = listener.wrap_outgoing(second.id(), 5m)

  // Every page clashes with the 15 others in its strip.
  preset_largest(edit producer, 0.11)
  check_ending(ask(edit producer, "CONFLICTS big"), "OK clashes=7680 misses=0 ")
  check_ending(ask(edit producer, "RUN big 10000000"), "OK stalled ")
  check_ending(ask(edit producer, "CANCEL big"), "OK canceled job=big ordered=10000000 good=0 ")

  // The first correction shows that the run has begun. Another client is served while it goes on.
  preset_largest(edit producer, 0.00)
  producer.send("RUN big 10000000\n")
  _ = producer.read_line(4096)
  check_ending(ask(edit operator, "STRIPS big"), "OK sheet=")
  if ask(edit operator, "STRIPS big").last() == "OK sheet=10000000" { panic("RUN held the press") }

  check_ending(receive(edit producer), "OK paused printed=10000000 ")
  check_ending(ask(edit producer, "RUN big 2000"), "OK filled ")

  // A shutdown pauses a long run, and still answers it.
  preset_largest(edit producer, 0.00)
  _ = ask(edit producer, "SET 1 1000")
  producer.send("RUN big 10000000\n")
  _ = producer.read_line(4096)
  if exec.stop(server, :term, 10s) is not :exited(0) { panic("the server didn't stop cleanly") }
  check_ending(receive(edit producer), "OK paused ")
}

// The whole order would take over two minutes, so this prints the start of it.
fn work_six_inks(port: net.Port) {
  inks = List.filled_by(6, i => "{i}".pad_start(64, 'i'))
  endings = inks.map(ink => " ink={ink}")
  server = start_server(port, ["--inks", inks.join(",")])
  socket = net.connect("127.0.0.1", port)
  var producer = listener.wrap_outgoing(socket.id(), 5m)

  preset_largest(edit producer, 0.11, endings)
  check_ending(ask(edit producer, "CONFLICTS big"), "OK clashes=46080 misses=0 ")
  check_ending(ask(edit producer, "RUN big 10000000"), "OK stalled ")

  // It gives up if it never gets a sample. A strip's color suits one of its 16 pages at most.
  for round in 1..=20 {
    _ = ask(edit producer, "SET 1 {round}{endings[0]}")
    check_ending(
      ask(edit producer, "RUN big 100"),
      if round < 20 { "OK paused " } else { "OK gave_up " },
    )
  }

  report = ask(edit producer, "CONFLICTS big")
  spoiled = report.count(line => line.starts_with("spoiled "))
  if spoiled < 6 * 64 * 15 { panic("only {spoiled} pages were spoiled") }
  check_ending(report, "OK clashes=46080 misses=0 basis=layout spoiled={spoiled}")
  check_ending(ask(edit producer, "CANCEL big"), "OK canceled job=big ordered=10000000 good=0 ")

  preset_largest(edit producer, 0.00, endings)
  check_ending(ask(edit producer, "RUN big 200000"), "OK paused printed=200000 ")
  strips = ask(edit producer, "STRIPS big")
  if strips.count(line => line.contains(" ok ")) != 6 * 64 { panic("a strip is out of tolerance") }

  // Once every key has been serviced, the same job needs no correction.
  for ending in endings {
    for key in 1..=64 { _ = ask(edit producer, "SERVICE {key}{ending}") }
  }

  _ = ask(edit producer, "CANCEL big")
  preset_largest(edit producer, 0.00, endings)
  reply = ask(edit producer, "RUN big 1000")
  check_ending(reply, "OK paused printed=1000 ")
  if reply.size > 1 { panic("a serviced press was corrected") }
  if exec.stop(server, :term, 10s) is not :exited(0) { panic("the server didn't stop cleanly") }
}
