// How well a job was done. The logbook and each kept job hold their best.
import json { Json }
import ./survey { Stars }

pub data Score { stars: Stars, fill_percent: Int }
Score is Json

// More stars beat a fuller outline.
pub fn Score.beats(self, best: Score?) -> Bool {
  other = best else return true
  (@stars, @fill_percent) > (other.stars, other.fill_percent)
}
