// What a new picture does to one building's votes and ruling.
import json { Json }
import sql { Row }
import ./verdict { Answer, Verdict, reach }

pub type Reason = clearer | aftershock
pub Reason is Json
pub Reason is Row

// Whether a building with this verdict starts again as unseen.
pub table reopens(reason: Reason, before: Verdict) -> Bool {
  _           | :unseen or :obscured or :disputed => true
  :clearer    | :undamaged or :minor or :major    => false
  :aftershock | :undamaged or :minor or :major    => true
  _           | :destroyed                        => false
}

// Whether a vote or a ruling with this answer stops counting, on a building with this verdict.
pub fn sets_aside(reason: Reason, before: Verdict, answer: Answer) -> Bool {
  // A clearer picture leaves all that a graded building has, and nothing of any other.
  claim if reason == :clearer { result == (before is :unseen | :obscured | :disputed) }

  // An aftershock leaves only the word that a destroyed building is destroyed.
  claim if reason == :aftershock {
    result == not (before == :destroyed and answer == :destroyed)
  }

  reopens(reason, before) or (reason == :aftershock and answer != :destroyed)
}

// ## What follows for a building's verdict

spec fn votes_kept(reason: Reason, before: Verdict, votes: [Answer]) -> [Answer] {
  votes.filter(vote => not sets_aside(reason, before, vote))
}

spec fn ruling_kept(reason: Reason, before: Verdict, ruling: Answer?) -> Answer? {
  if ruling is some(answer) and not sets_aside(reason, before, answer) { ruling } else { none }
}

pub proof fn a_picture_only_reopens(reason: Reason, votes: [Answer], ruling: Answer?) {
  spec before = reach(votes, ruling)
  spec after = reach(votes_kept(reason, before, votes), ruling_kept(reason, before, ruling))

  // So the verdict can be saved without counting what's left.
  claim after == if reopens(reason, before) { :unseen } else { before }

  // The harm: a range's low end changes, or its high end comes down, though nobody has looked.
  claim (after == :destroyed) == (before == :destroyed)
  claim if after is :undamaged | :minor | :major { after == before }
}

// The harm: a building that may have fallen is called standing, on a vote or a ruling from before
// the aftershock. `left` is any of the old votes that haven't since been withdrawn or replaced.
pub proof fn only_new_evidence_clears_a_shaken_building(
  before: Verdict,
  left: [Answer],
  old_ruling: Answer?,
  fresh: [Answer],
  votes: [Answer],
) {
  require every vote in left { not sets_aside(:aftershock, before, vote) }

  require is_permutation(votes, left + fresh)

  spec after = reach(votes, ruling_kept(:aftershock, before, old_ruling))
  claim if after is :undamaged | :minor | :major { reach(fresh, none) == after }

  // So the old votes can only count against any other answer.
  prove every answer: Answer {
    answer == :destroyed or left.count(vote => vote == answer) == 0
  }
}
