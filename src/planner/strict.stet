// The third search. The cheapest setting can leave one strip a hair past its limit, to ease others
// that are near theirs. So this repeats the joint search, at a slope that won't allow that.
import ../blade { Blade, only_moves_free_keys }
import ./cost { usual_slope }
import ./joint
import ./outlook { Outlook }

const strict_slope = 1_000_000.0 * usual_slope

// It pushes good strips to their very limits, so it changes nothing unless it saves the sheet.
pub fn search(edit blade: Blade, edit outlook: Outlook) {
  claim only_moves_free_keys(old blade, blade)

  var strained = copy blade, strained_outlook = copy outlook
  joint.search(edit strained, edit strained_outlook, strict_slope)
  if strained_outlook.is_within_limits() {
    blade = strained
    outlook = strained_outlook
  }
}
