// Decides what CONFLICTS says of a job. It goes an ink at a time, since one ink's findings can take
// megabytes. reports.stet puts them into words.
import ./clashes { Clash }
import ./forecast { Basis }
import ./misses { Miss }
import ./page { Name }
import ./press { Press }
import ./spoilage { Spoiled }

// What stands in the way of one of a job's inks.
pub data Conflicts {
  clashes: List<Clash>,
  misses: List<Miss>,
  basis: Basis,             // What the forecast of those misses went by.
  locks: List<Size>,        // All the locked keys if they're to blame, and otherwise none of them.
  spoiled: List<Spoiled>?,  // This is none unless the press has just given up.
}

pub fn find(press: Press, name: Name, ink: Size) -> Conflicts {
  // Spoiled pages are listed whenever the press has given up, and at no other time. They're the
  // pages that were out on the last sheet.
  claim if succeeds { (result.spoiled is not none) == press.has_given_up }
  claim if succeeds and result.spoiled is some(pages) {
    press.job is some(job)
      and press.last_sheet is some(sheet)
      and pages == spoilage.find(job.layouts[ink], sheet.densities[ink])
  }

  layout = press.job_named(name).layouts[ink]
  forecast = press.forecast(name, ink)
  missed = misses.find(layout, forecast)
  Conflicts {
    clashes: clashes.find(layout),
    locks: locks_to_blame(press, name, ink, missed),
    misses: missed,
    basis: forecast.basis,
    spoiled: spoiled_pages(press, name, ink),
  }
}

// An ink's locks are to blame if it has a miss, and would have none without them.
fn locks_to_blame(press: Press, name: Name, ink: Size, missed: [Miss]) -> List<Size> {
  locked = press.blades[ink].locked_keys()
  if missed.is_empty() or locked.is_empty() { return [] }

  layout = press.job_named(name).layouts[ink]
  if misses.find(layout, press.forecast_if_unlocked(name, ink)).is_empty() { locked } else { [] }
}

fn spoiled_pages(press: Press, name: Name, ink: Size) -> List<Spoiled>? {
  if not press.has_given_up { return none }
  sheet = press.last_sheet else panic("it gave up on a sheet")
  spoilage.find(press.job_named(name).layouts[ink], sheet.densities[ink])
}

// Whenever the press has given up, it names a page: the inks' lists can't all come back empty.
// A call that doesn't return, as with a sheet of the wrong size, gives no reply at all.
pub proof fn giving_up_names_a_page(press: Press) {
  claim if press.has_given_up {
    press.job is some(job) and press.last_sheet is some(sheet) and any ink, layout in job.layouts {
      if sheet.densities.get(ink) is some(densities)
          and densities.size == layout.strip_count
          and spoilage.find(layout, densities) returns pages {
        not pages.is_empty()
      }
    }
  }
}

// What the closing line says of all the inks together.
pub data Totals {
  clashes: Size = 0,
  misses: Size = 0,
  basis: Basis = :sample,  // It's the sample only if it is for every ink.
  spoiled: Size? = none,
}

pub fn Totals.add(edit self, found: Conflicts) {
  @clashes += found.clashes.size
  @misses += found.misses.size
  if found.basis is :layout { @basis = :layout }
  if found.spoiled is some(pages) { @spoiled = (@spoiled else 0) + pages.size }
}
