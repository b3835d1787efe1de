// The press as a whole: its keys, and the job that's on it.
import ./blade { Blade, keeps_locked_keys, Opening }
import ./job { Job }
import ./page { Name }
import ./planner
import ./refusal { Refusal }

pub type Press { pub readonly blade: Blade, pub readonly job: Job? = none }
  // A locked key never moves, whatever the press is doing.
  claim every method { keeps_locked_keys(old @blade.keys, @blade.keys) }

  // Nothing but `set_lock` unlocks a key.
  claim every method except [set_lock] { blade.has_same_locks(old @blade.keys, @blade.keys) }

pub fn Press.new(take blade: Blade) -> Press { Press { blade } }

// ## Keys

pub fn Press.set_key(edit self, key: Size, opening: Opening) { @blade.set(key, opening) }

pub fn Press.set_lock(edit self, key: Size, is_locked: Bool) { @blade.set_lock(key, is_locked) }

// ## Jobs

// Commands name their job, so that one client can't act on another's by mistake.
pub fn Press.job_named(self, name: Name) -> read Job {
  if @job is some(job) and job.name == name { return job }
  fail Refusal.no_such_job
}

// Puts a job's plates on the press, and presets the keys from its layout.
pub fn Press.preset(edit self, take job: Job) {
  if job.layout.pages.is_empty() { fail Refusal.no_pages }
  if @job is some(current) and not current.is_filled() { fail Refusal.busy }

  _ = planner.preset(edit @blade, job.layout)
  @job = job
}

// Takes a job off the press, and returns it with its final counts.
pub fn Press.cancel(edit self, name: Name) -> Job {
  job = copy @job_named(name)
  @job = none
  job
}
