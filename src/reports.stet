// Words the replies. Clients count keys and strips from 1, and the code counts them from 0.
import ./blade { Blade }
import ./job { Job }
import ./press { Press }

pub fn keys(blade: Blade) -> Text {
  var reply = ""
  for i, key in blade.keys {
    reply.add("key {i + 1} opening={key.opening} {if key.is_locked { "locked" } else { "free" }}\n")
  }

  reply + "OK keys={blade.keys.size} bend={blade.bend}"
}

pub fn status(press: Press) -> Text {
  job = press.job else return "OK idle"
  "OK {if job.is_filled() { "filled" } else { "open" }} {counts(job)}"
}

pub fn counts(job: Job) -> Text {
  "job={job.name} ordered={job.ordered} good={job.good} wasted={job.wasted}"
}
