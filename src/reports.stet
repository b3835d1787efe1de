// Words the replies. Clients count keys and strips from 1, and the code counts them from 0.
import ./blade { Blade }
import ./conflicts { clashes }
import ./job { Job }
import ./layout { Layout }
import ./misses
import ./page { Name }
import ./press { Press }

pub fn keys(blade: Blade) -> Text {
  var reply = ""
  for i, key in blade.keys {
    reply.add("key {i + 1} opening={key.opening} {if key.is_locked { "locked" } else { "free" }}\n")
  }

  reply + "OK keys={blade.keys.size} bend={blade.bend}"
}

pub fn status(press: Press) -> Text {
  job = press.job else return "OK idle"
  "OK {if job.is_filled() { "filled" } else { "open" }} {counts(job)}"
}

pub fn counts(job: Job) -> Text {
  "job={job.name} ordered={job.ordered} good={job.good} wasted={job.wasted}"
}

pub fn corrections(sheet: Size, sample: Size, keys_moved: [Size?]) -> Text {
  var lines = ""
  for moved in keys_moved {
    count = moved else continue
    lines.add("corrected sheet={sheet} sample={sample} keys={count}\n")
  }

  lines
}

// Reports the color of the last sheet, strip by strip.
pub fn strips(press: Press, name: Name) -> Text {
  layout = press.job_named(name).layouts[0]
  var reply = ""
  for strip, coverage in layout.coverage() {
    density = press.last_sheet.map(sheet => sheet.densities[0][strip])
    reply.add("strip {strip + 1} opening={press.blades[0].keys[strip].opening}")
    reply.add(" coverage={(100.0 * coverage).to_fixed(1)}")
    reply.add(" density={density.map(each => "{each}") else "-"}")
    if layout.window(strip) is some(window) {
      pages = layout.pages.filter(page => page.has_ink_in(strip)).map(page => Text(page.name))
      verdict = density.map(each => window.judge(each).name) else "unprinted"
      reply.add(" {verdict} min={window.lightest} max={window.darkest} pages={pages.join(",")}\n")
    } else {
      reply.add(" blank\n")
    }
  }

  reply + "OK sheet={press.printed()}"
}

pub fn conflict_list(press: Press, name: Name) -> Text {
  layout = press.job_named(name).layouts[0]
  found = clashes(layout)
  var reply = ""
  for clash in found {
    (a, b) = (layout.pages[clash.first], layout.pages[clash.second])
    reply.add("clash {a.name} {b.name} strips={strip_list(a.strips_shared_with(b))}\n")
  }

  forecast = press.forecast(name, 0)
  missed = misses.find(layout, forecast)
  for miss in missed {
    reply.add("miss {miss.page} strip={miss.strip + 1} density={forecast.densities[miss.strip]}")
    reply.add(" {if miss.is_light { "light" } else { "dark" }} cause={miss.cause.name}")
    if not miss.rivals.is_empty() { reply.add(" against={miss.rivals.join(",")}") }
    reply.add("\n")
  }

  reply + "OK clashes={found.size} misses={missed.size} basis={forecast.basis.name}"
}

// Lists the pages above and below this one, whose color changes along with it.
pub fn pages_in_line(layout: Layout, name: Name) -> Text {
  page = layout.pages.first_where(page => page.name == name) else panic("the page was just changed")
  var reply = "", count = 0
  for other in layout.pages {
    shared = page.strips_shared_with(other)
    if other.name == name or shared.is_empty() { continue }
    reply.add("affects {other.name} strips={strip_list(shared)}\n")
    count += 1
  }

  reply + "OK affected={count}"
}

fn strip_list(strips: [Size]) -> Text { strips.map(strip => "{strip + 1}").join(",") }
