// The press as a whole: its keys, its rollers, and the job that's on it.
import ./blade { Blade, keeps_locked_keys, Opening }
import ./ink { Density }
import ./job { Job }
import ./layout { is_within_tolerance }
import ./page { Name }
import ./planner
import ./refusal { Refusal }
import ./rollers { Rollers }

// A job's sheets are numbered from 1. There's a density for each strip.
pub data Sheet { number: Size, densities: List<Density> }

pub type Press {
  pub readonly blade: Blade,
  pub readonly job: Job? = none,
  pub readonly job_number: Size = 0,  // This tells apart two jobs that have the same name.
  pub readonly last_sheet: Sheet? = none,
  rollers: Rollers,
  coverage: List<F64> = [],  // The job's coverage, which every sheet needs.
}
  // A locked key never moves, whatever the press is doing.
  claim every method { keeps_locked_keys(old @blade.keys, @blade.keys) }

  // Nothing but `set_lock` unlocks a key.
  claim every method except [set_lock] { blade.has_same_locks(old @blade.keys, @blade.keys) }

pub fn Press.new(take blade: Blade, take rollers: Rollers) -> Press {
  require rollers.film.size == blade.keys.size

  Press { blade, rollers }
}

// Returns how many of the job's sheets have been printed, good or not.
pub fn Press.printed(self) -> Size { @last_sheet?.number else 0 }

// ## Keys

pub fn Press.set_key(edit self, key: Size, opening: Opening) { @blade.set(key, opening) }

pub fn Press.set_lock(edit self, key: Size, is_locked: Bool) { @blade.set_lock(key, is_locked) }

// ## Jobs

// Commands name their job, so that one client can't act on another's by mistake.
pub fn Press.job_named(self, name: Name) -> read Job {
  if @job is some(job) and job.name == name { return job }
  fail Refusal.no_such_job
}

// Puts a job's plates on the press, and presets the keys from its layout.
pub fn Press.preset(edit self, take job: Job) {
  if job.layout.pages.is_empty() { fail Refusal.no_pages }
  if @job is some(current) and not current.is_filled() { fail Refusal.busy }

  _ = planner.preset(edit @blade, job.layout)
  @coverage = job.layout.coverage()
  @job = job
  @job_number += 1
  @last_sheet = none
}

// Takes a job off the press, and returns it with its final counts.
pub fn Press.cancel(edit self, name: Name) -> Job {
  job = copy @job_named(name)
  @job = none
  job
}

// ## Printing

// Why the press has stopped by itself.
pub type Event = filled

// Prints up to `limit` sheets of the job, but stops at the first event.
pub fn Press.print(edit self, limit: Size) -> Event? {
  for _ in 0..limit {
    if @is_filled() { break }
    @print_sheet()
  }

  if @is_filled() { :filled } else { none }
}

fn Press.is_filled(self) -> Bool { @job is some(job) and job.is_filled() }

fn Press.print_sheet(edit self) {
  // The sheet that's counted is the one that was printed.
  claim old @job is some(before)
    and @job is some(after)
    and @last_sheet is some(sheet)
    and if is_within_tolerance(before.layout.pages, sheet.densities) {
      after.good == before.good + 1 and after.wasted == before.wasted
    } else {
      after.good == before.good and after.wasted == before.wasted + 1
    }

  @rollers.turn(@blade.openings(), @coverage)
  sheet = Sheet { number: @printed() + 1, densities: @rollers.film.map(film => ink.reading(film)) }
  edit job = @job else panic("there's a job to print")
  job.count(sheet.densities)
  @last_sheet = sheet
}
