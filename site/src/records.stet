// The player's best results, which are kept between visits.
import json { Json }
import ./nights { NightIndex }

// For each night that has been won, the most bats that were left to spare.
pub data Records { best: Map<Int, Int> = Map() }
pub Records is Json

pub fn Records.add_win(edit self, index: NightIndex, to_spare: Int) {
  claim @best.get(index) is some(best) and best >= to_spare

  // A record is only ever what a win on that night earned.
  claim every night, best in @best {
    (old @best).get(night) == best or (night == index and best == to_spare)
  }

  // A worse hunt never costs the player a record.
  claim every night, before in old @best { @best.get(night) is some(after) and after >= before }

  @best[index] = max(to_spare, @best.get(index) else to_spare)
}

pub fn Records.stars(self, index: NightIndex) -> Int {
  claim result
    == (if @best.get(index) is some(best) { nights.all[index].stars_for(best) } else { 0 })

  best = @best.get(index) else return 0
  nights.all[index].stars_for(best)
}
