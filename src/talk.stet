// Handles one connection: it reads each line, carries it out, and sends the reply.
import net
import shared_state { SharedState }
import tasks
import server/listener
import ./inks { Inks }
import ./job { Job, SheetCount }
import ./layout { Layout }
import ./page { Name }
import ./press { Event, Press }
import ./protocol { Request }
import ./refusal { Refusal }
import ./reports

const max_line_size = 1024
const sheets_per_batch = 500  // Other clients get a turn between the batches of a RUN.

// All connections work the same press. A change that's refused leaves it as it was.
pub shared port Shared = SharedState<Press>

// A request may work on every ink, so a connection gets its memory and its time for each.
pub fn options(inks: Inks) -> listener.Options {
  listener.Options {
    idle_timeout: 10m,
    request_read_timeout: 30s,
    shutdown_timeout: 4s,
    files_per_connection: 0,

    // The conflicts of a thousand pages can take over 2 MB, and planning one ink nearly a second.
    memory_per_connection: inks.count() * (4 << 20),
    limits: tasks.Limits { ..tasks.request_limits, cpu: :per_slice(10s * inks.count()) },
  }
}

pub fn handle_connection(edit connection: listener.Connection, inks: Inks) {
  var draft: Job? = none  // The job that this client is describing, until it sends PRESET.
  loop {
    connection.mark_idle()  // A shutdown doesn't wait for a connection that is between requests.
    line = connection.read_line(max_line_size)
    reply = respond(
      edit connection,
      inks,
      edit draft,
      protocol.parse(line, inks),
    ) catch Refusal(refusal) {
      // A client may have sent PRESET already, and that mustn't print a job with a page missing.
      if refusal is not :busy { draft = none }
      message = "ERR {refusal.name} {refusal.explanation}"

      // The client may be speaking another protocol, so its later lines mustn't run as commands.
      if refusal is :unknown { return connection.send("{message}\n") }
      message
    }

    connection.send("{reply}\n")
  }
}

fn respond(
  edit connection: listener.Connection,
  inks: Inks,
  edit draft: Job?,
  take request: Request,
) -> Text {
  match take request {
    :keys => return shared_state.read(Shared, press => reports.keys(press.blades, inks))
    :status => return shared_state.read(Shared, press => reports.status(press))
    :strips(name) => return shared_state.read(Shared, press => reports.strips(press, inks, name))
    :conflicts(name) =>
      return shared_state.read(Shared, press => reports.conflict_list(press, inks, name))
    :run(name, sheets) => return run(edit connection, inks, name, sheets)
    :set(ink, key, opening) =>
      shared_state.change(Shared, (press, _) => press.set_key(ink, key, opening))
    :set_lock(ink, key, is_locked) =>
      shared_state.change(Shared, (press, _) => press.set_lock(ink, key, is_locked))
    :service(ink, key) => shared_state.change(Shared, (press, _) => press.service(ink, key))
    :job(name, ordered, rows) => {
      strip_count = shared_state.read(Shared, press => press.blades[0].key_count())
      draft = Job(name, ordered, List.filled(inks.count(), Layout(strip_count, rows)))
    }
    :page(ink, page) => {
      edit job = draft else fail Refusal.no_draft
      job.add_page(ink, page)
    }
    :preset => {
      job = draft else fail Refusal.no_draft
      shared_state.change(Shared, (press, _) => press.preset(job))
      draft = none
    }
    :retarget(name, ink, page, target, tolerance) => return shared_state.change(
      Shared,
      (press, _) => {
        press.retarget(name, ink, page, target, tolerance)
        reports.pages_in_line(press.job_named(name).layouts[ink], page, inks.line_end(ink))
      },
    )
    :cancel(name) => {
      job = shared_state.change(Shared, (press, _) => press.cancel(name))
      return "OK canceled {reports.counts(job)}"
    }
  }

  "OK"
}

// Prints up to that many sheets, and sends a line for each correction as it's made. Returns the
// line that says why the press stopped.
fn run(edit connection: listener.Connection, inks: Inks, name: Name, sheets: SheetCount) -> Text {
  job_number = shared_state.read(Shared, press => {
    _ = press.job_named(name)
    press.job_number
  })

  var left: Int = sheets
  loop {
    connection.flush()
    batch = shared_state.change(Shared, (press, _) => print_batch(edit press, job_number, left))
    left -= batch.printed
    outcome = "printed={sheets - left} {batch.counts}"
    match batch.event {
      some(:filled) => return "OK filled {outcome}"
      some(:stalled) => return "OK stalled {outcome}"
      some(:gave_up) => return "OK gave_up {outcome}"
      some(:corrected(sample, keys_moved)) =>
        connection.send(reports.corrections(inks, batch.last_sheet, sample, keys_moved))
      none => {}
    }

    if left == 0 or listener.is_draining() { return "OK paused {outcome}" }
    _ = tasks.yield_now()
  }
}

data Batch { printed: Size, last_sheet: Size, event: Event?, counts: Text }

fn print_batch(edit press: Press, job_number: Size, limit: Size) -> Batch {
  // A RUN is told how many sheets were printed, and they're no more than it has left.
  claim if succeeds { result.printed == press.printed() - old press.printed() }
  claim if succeeds { result.printed <= limit }

  // Another client may have canceled the job, and even put on a new one with the same name.
  if press.job is none or press.job_number != job_number { fail Refusal.no_such_job }

  before = press.printed()
  event = press.print(min(limit, sheets_per_batch))
  counts = reports.counts(press.job else panic("printing leaves the job on the press"))
  Batch { printed: press.printed() - before, last_sheet: press.printed(), event, counts }
}

pub fn send_goodbye(socket: net.Conn, reason: listener.EndReason) {
  match reason {
    :full => _ = Net.write(socket, "ERR full the server has too many connections\n")
    :too_long => _ = Net.write(socket, "ERR too_long a line may have {max_line_size} bytes\n")
    :draining | :idle | :stopped(_) | :closed | :aborted => {}
  }
}
