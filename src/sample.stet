// Makes up an entry list, for trying plans before the real entries are in.
import random
import ./times { FinishTime }

const fastest_seconds = 2 * 3600 + 5 * 60
const slowest_seconds = 8 * 3600

// Returns CSV text. The times bunch at about 4:20, with a longer tail on the slow side, and slower
// runners tend to fade more.
pub fn entry_list(size: Int, seed: u64) -> Text {
  var rng = random.new(seed), text = "bib,finish,fade\n"
  for bib in 1..=size {
    slowness = ((rng.float() + rng.float() + rng.float() + rng.float()) / 4.0).pow(1.4)
    behind = slowness * F64(slowest_seconds - fastest_seconds)
    seconds = fastest_seconds + (behind.to_int() else panic("slowness is from 0 to 1"))
    fade = rng.below(seconds / 600)
    text.add("{bib},{FinishTime { seconds }},{fade}\n")
  }

  text
}
