// How one building's votes and ruling become its verdict.
import json { Json }
import sql { Row }

// What a volunteer or a validator says of a building: one of four grades, or that it can't be seen.
pub type Answer = obscured | undamaged | minor | major | destroyed
pub Answer is Json
pub Answer is Row

pub type Verdict = unseen | disputed | obscured | undamaged | minor | major | destroyed
pub Verdict is Json
pub Verdict is Row

table Answer.verdict(self) -> Verdict {
  :obscured  => :obscured
  :undamaged => :undamaged
  :minor     => :minor
  :major     => :major
  :destroyed => :destroyed
}

// A validator's ruling overrides the votes. Without one, there have to be at least two, and an
// answer needs more than half of them.
pub fn reach(votes: [Answer], ruling: Answer?) -> Verdict {
  claim if ruling is some(answer) { says(result, answer) }
  claim (result == :unseen) == (ruling is none and votes.size < 2)
  claim every answer: Answer {
    if ruling is none and votes.size >= 2 {
      says(result, answer) == (2 * votes.count(vote => vote == answer) > votes.size)
    }
  }

  // The harm: a building gets a grade that nobody gave it, or on one volunteer's word alone.
  claim every answer: Answer {
    if says(result, answer) {
      ruling == some(answer) or votes.count(vote => vote == answer) >= 2
    }
  }

  if ruling is some(answer) { return answer.verdict() }
  if votes.size < 2 { return :unseen }
  for answer in Answer.all {
    if votes.count(vote => vote == answer) > votes.size / 2 { return answer.verdict() }
  }

  :disputed
}

spec fn says(verdict: Verdict, answer: Answer) -> Bool {
  match answer {
    :obscured => verdict is :obscured
    :undamaged => verdict is :undamaged
    :minor => verdict is :minor
    :major => verdict is :major
    :destroyed => verdict is :destroyed
  }
}
