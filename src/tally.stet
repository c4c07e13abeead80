// What a place's verdicts say about how many of its buildings are destroyed.
import json { Json }
import sql { Row }
import ./verdict { Verdict }

// A number of buildings. The limit is far beyond what Postgres can hold, and keeps sums exact.
pub type Count = Int where 0 <= it <= 1_000_000_000_000

// How many of a place's buildings have each verdict.
pub data Tally is Json, Row {
  unseen: Count,
  obscured: Count,
  disputed: Count,
  undamaged: Count,
  minor: Count,
  major: Count,
  destroyed: Count,
}

// The lowest and the highest possible count of destroyed buildings.
pub data Range is Json { low: Size, high: Size } where low <= high

pub fn Tally.uncertain(self) -> Size { @unseen + @obscured + @disputed }

pub fn Tally.size(self) -> Size { @uncertain() + @undamaged + @minor + @major + @destroyed }

pub fn Tally.range(self) -> Range {
  claim never panics
  claim result.low == @destroyed
  claim result.high - result.low == @unseen + @obscured + @disputed

  Range { low: @destroyed, high: @destroyed + @uncertain() }
}

// ## What a range means on the ground

spec data OnTheGround { verdict: Verdict, is_destroyed: Bool }

// Whether the building's grade is right, if it has one.
spec fn is_graded_right(building: OnTheGround) -> Bool {
  match building.verdict {
    :destroyed => building.is_destroyed
    :undamaged | :minor | :major => not building.is_destroyed
    :unseen | :obscured | :disputed => true
  }
}

spec fn number_with(place: [OnTheGround], wanted: Verdict) -> Int {
  place.count(building => building.verdict == wanted)
}

// The harm: more buildings have fallen than a coordinator was told is possible, or fewer.
pub proof fn the_truth_is_in_range(place: [OnTheGround], tally: Tally) {
  require every building in place { is_graded_right(building) }
  require tally.unseen == number_with(place, :unseen)
  require tally.obscured == number_with(place, :obscured)
  require tally.disputed == number_with(place, :disputed)
  require tally.destroyed == number_with(place, :destroyed)
  claim tally.range().low <= place.count(building => building.is_destroyed) <= tally.range().high
}
