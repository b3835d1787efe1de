// Chooses the openings that bring a sheet nearest to its pages' colors. Four searches in planner/
// take turns, and each of the last three only runs if a strip is still out of its limits.
//
// 1. `downhill` moves a key or a run of keys at a time, while that lowers the sheet's cost.
// 2. `joint` moves all the keys at once, since whole steps of one key can be too coarse.
// 3. `strict` does so again at a harsher cost, since the cheapest setting can leave a strip out.
// 4. `rescue` has no cost. It solves for a move that brings in each strip that's left.
//
// All that one hands to the next is the blade, and the outlook for the film.
import ./blade { Blade, only_moves_free_keys }
import ./layout { Layout }
import ./planner/cost { usual_slope }
import ./planner/downhill
import ./planner/joint
import ./planner/outlook { Outlook }
import ./planner/rescue
import ./planner/strict
import ./rollers

// Moves the keys to suit the layout, given the film that they give where they are. Returns the
// film that's expected once the move has taken effect.
pub fn adjust(edit blade: Blade, layout: Layout, take film: List<F64>) -> List<F64> {
  require blade.keys.size == layout.strip_count and film.size == layout.strip_count
  claim only_moves_free_keys(old blade, blade)

  var outlook = Outlook(layout, film)
  downhill.search(edit blade, edit outlook)
  if not outlook.is_within_limits() { joint.search(edit blade, edit outlook, usual_slope) }
  if not outlook.is_within_limits() { strict.search(edit blade, edit outlook) }
  if not outlook.is_within_limits() { rescue.search(edit blade, edit outlook) }
  outlook.film
}

// Sets the keys from the layout alone, as if none were worn. Returns the film that's expected.
pub fn preset(edit blade: Blade, layout: Layout) -> List<F64> {
  claim only_moves_free_keys(old blade, blade)

  film = rollers.steady_film(blade.openings(), layout.coverage())
  adjust(edit blade, layout, film)
}
