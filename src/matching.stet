// Who fits whom, and what each dealbreaker costs. It's the same for hosts and seekers: `mine` is
// whoever is looking, and `theirs` is someone on the other side of the board.
import ../share/questions { Answer, Lifestyle }

// The brief's rule, written plainly. It takes my dealbreakers apart from my answers, so that a
// claim can ask what would happen with fewer.
spec fn would_pass(my_answers: [Answer], my_dealbreakers: [Answer], theirs: Lifestyle) -> Bool {
  (every refused in my_dealbreakers { not theirs.answers.has(refused) })
    and (every refused in theirs.dealbreakers { not my_answers.has(refused) })
}

// Those of their answers that are dealbreakers of mine.
pub fn clashes(mine: Lifestyle, theirs: Lifestyle) -> List<Answer> {
  claim every answer: Answer {
    result.has(answer) == (mine.dealbreakers.has(answer) and theirs.answers.has(answer))
  }

  theirs.answers.filter(answer => mine.dealbreakers.has(answer))
}

fn can_live_with(mine: Lifestyle, theirs: Lifestyle) -> Bool {
  theirs.answers.all(answer => not mine.dealbreakers.has(answer))
}

pub fn is_match(mine: Lifestyle, theirs: Lifestyle) -> Bool {
  claim result == would_pass(mine.answers, mine.dealbreakers, theirs)

  can_live_with(mine, theirs) and can_live_with(theirs, mine)
}

// Nobody is offered someone who wouldn't be offered them in return.
pub proof fn matches_are_mutual(host: Lifestyle, seeker: Lifestyle) {
  claim is_match(host, seeker) == is_match(seeker, host)
}

fn is_blocked_only_by(dealbreaker: Answer, mine: Lifestyle, theirs: Lifestyle) -> Bool {
  // Nobody gives up a dealbreaker for a pairing that then doesn't appear, or that they had already.
  spec the_rest = mine.dealbreakers.filter(kept => kept != dealbreaker)
  claim result == (not is_match(mine, theirs) and would_pass(mine.answers, the_rest, theirs))

  mine.dealbreakers.has(dealbreaker)
    and theirs.answers.has(dealbreaker)
    and theirs.answers.all(answer => answer == dealbreaker or not mine.dealbreakers.has(answer))
    and can_live_with(theirs, mine)
}

// How many more of `others` would be matches if this dealbreaker were dropped.
fn cost_of(dealbreaker: Answer, mine: Lifestyle, others: [Lifestyle]) -> Int {
  spec the_rest = mine.dealbreakers.filter(kept => kept != dealbreaker)
  claim others.count(theirs => is_match(mine, theirs)) + result
    == others.count(theirs => would_pass(mine.answers, the_rest, theirs))

  others.count(theirs => is_blocked_only_by(dealbreaker, mine, theirs))
}

pub data Cost { key dealbreaker: Answer, count: Int }

// Out of `total` on the other side of the board, how many fit, and what each dealbreaker costs.
pub data Tally { total: Int, matches: Int, costs: List<Cost> }

pub spec fn Tally.is_right(self, mine: Lifestyle, others: [Lifestyle]) -> Bool {
  @total == others.size
    and @matches == others.count(theirs => would_pass(mine.answers, mine.dealbreakers, theirs))
    and @costs.map(cost => cost.dealbreaker) == mine.dealbreakers
    and every cost in @costs {
      the_rest = mine.dealbreakers.filter(kept => kept != cost.dealbreaker)
      @matches + cost.count == others.count(theirs => would_pass(mine.answers, the_rest, theirs))
    }
}

pub fn tally(mine: Lifestyle, others: [Lifestyle]) -> Tally {
  claim result.is_right(mine, others)
  claim result.matches == others.count(theirs => is_match(mine, theirs))
  claim result.costs.map(cost => cost.dealbreaker) == mine.dealbreakers
  claim every cost in result.costs { cost.count == cost_of(cost.dealbreaker, mine, others) }

  Tally {
    total: others.size,
    matches: others.count(theirs => is_match(mine, theirs)),
    costs: mine.dealbreakers.map(dealbreaker => {
      Cost { dealbreaker, count: cost_of(dealbreaker, mine, others) }
    }),
  }
}

pub fn with_dealbreaker(mine: Lifestyle, answer: Answer, is_marked: Bool) -> Lifestyle {
  claim result.answers == mine.answers
  claim every other: Answer {
    result.dealbreakers.has(other)
      == if other == answer { is_marked } else { mine.dealbreakers.has(other) }
  }

  // Dropping one does just what its count assumed.
  claim is_marked or result.dealbreakers == mine.dealbreakers.filter(kept => kept != answer)

  var dealbreakers = mine.dealbreakers.filter(kept => kept != answer)
  if is_marked { dealbreakers.push(answer) }
  Lifestyle { answers: mine.answers, dealbreakers }
}

// Drop and then Undo leaves someone with the dealbreakers and the matches that they had.
pub proof fn undo_restores(mine: Lifestyle, dropped: Answer, theirs: Lifestyle) {
  require mine.dealbreakers.has(dropped)

  spec undone = with_dealbreaker(with_dealbreaker(mine, dropped, false), dropped, true)
  claim every answer: Answer {
    undone.dealbreakers.has(answer) == mine.dealbreakers.has(answer)
  }

  claim is_match(undone, theirs) == is_match(mine, theirs)
}
