// Words the replies. Clients count keys and strips from 1, and the code counts them from 0.
import ./blade { Blade }
import ./conflicts { Conflicts, Totals }
import ./inks { Inks }
import ./job { Job }
import ./layout { Layout }
import ./page { Name }
import ./press { Press }

pub fn keys(blades: [Blade], inks: Inks) -> Text {
  var reply = ""
  for ink, blade in blades {
    for i, key in blade.keys {
      reply.add("key {i + 1} opening={key.opening} {if key.is_locked { "locked" } else { "free" }}")
      reply.add(inks.line_end(ink))
    }
  }

  reply + "OK keys={blades[0].keys.size} bend={blades[0].bend}"
}

pub fn status(press: Press) -> Text {
  job = press.job else return "OK idle"
  "OK {if job.is_filled() { "filled" } else { "open" }} {counts(job)}"
}

pub fn counts(job: Job) -> Text {
  "job={job.name} ordered={job.ordered} good={job.good} wasted={job.wasted}"
}

pub fn corrections(inks: Inks, sheet: Size, sample: Size, keys_moved: [Size?]) -> Text {
  var lines = ""
  for ink, moved in keys_moved {
    count = moved else continue
    lines.add("corrected sheet={sheet} sample={sample} keys={count}{inks.line_end(ink)}")
  }

  lines
}

// Reports the color of the last sheet, ink by ink and strip by strip.
pub fn strips(press: Press, inks: Inks, name: Name) -> Text {
  var reply = ""
  for ink, layout in press.job_named(name).layouts {
    for strip, coverage in layout.coverage() {
      density = press.last_sheet.map(sheet => sheet.densities[ink][strip])
      reply.add("strip {strip + 1} opening={press.blades[ink].keys[strip].opening}")
      reply.add(" coverage={(100.0 * coverage).to_fixed(1)}")
      reply.add(" density={density.map(each => "{each}") else "-"}")
      if layout.window(strip) is some(window) {
        pages = layout.pages.filter(page => page.has_ink_in(strip)).map(page => Text(page.name))
        verdict = density.map(each => window.judge(each).name) else "unprinted"
        reply.add(" {verdict} min={window.lightest} max={window.darkest} pages={pages.join(",")}")
      } else {
        reply.add(" blank")
      }

      reply.add(inks.line_end(ink))
    }
  }

  reply + "OK sheet={press.printed()}"
}

pub fn conflict_list(press: Press, inks: Inks, name: Name) -> Text {
  var reply = "", totals = Totals {}
  for ink, layout in press.job_named(name).layouts {
    found = conflicts.find(press, name, ink)
    add_conflict_lines(edit reply, found, layout, inks.line_end(ink))
    totals.add(found)
  }

  reply.add("OK clashes={totals.clashes} misses={totals.misses} basis={totals.basis.name}")
  if totals.spoiled is some(count) { reply.add(" spoiled={count}") }
  reply
}

fn add_conflict_lines(edit reply: Text, found: Conflicts, layout: Layout, line_end: Str) {
  for clash in found.clashes {
    (a, b) = (layout.pages[clash.first], layout.pages[clash.second])
    reply.add("clash {a.name} {b.name} strips={number_list(a.strips_shared_with(b))}{line_end}")
  }

  for miss in found.misses {
    reply.add("miss {miss.page} strip={miss.strip + 1} density={miss.density}")
    reply.add(" {direction(miss.is_light)} cause={miss.cause.name}")
    if not miss.rivals.is_empty() { reply.add(" against={miss.rivals.join(",")}") }
    reply.add(line_end)
  }

  if not found.locks.is_empty() { reply.add("locks keys={number_list(found.locks)}{line_end}") }

  if found.spoiled is some(pages) {
    for each in pages {
      reply.add("spoiled {each.page} strip={each.strip + 1} density={each.density}")
      reply.add(" {direction(each.is_light)}{line_end}")
    }
  }
}

fn direction(is_light: Bool) -> Str {
  if is_light { "light" } else { "dark" }
}

// Lists the pages above and below this one, whose color changes along with it.
pub fn pages_in_line(layout: Layout, name: Name, line_end: Str) -> Text {
  page = layout.pages.first_where(page => page.name == name) else panic("the page was just changed")
  var reply = "", count = 0
  for other in layout.pages {
    shared = page.strips_shared_with(other)
    if other.name == name or shared.is_empty() { continue }
    reply.add("affects {other.name} strips={number_list(shared)}{line_end}")
    count += 1
  }

  reply + "OK affected={count}"
}

fn number_list(positions: [Size]) -> Text { positions.map(i => "{i + 1}").join(",") }
