// Who fits whom, and what each dealbreaker costs. It's the same for hosts and seekers: `mine` is
// whoever is looking, and `theirs` is someone on the other side of the board.
import time
import ../share/fields { MonthlyRent }
import ../share/questions { Answer, Lifestyle }
import ./limits { Adjustment }
import ./rows { Limits, Side }

// A limit comes with its owner's figure.
pub type Dealbreaker = answer(Answer) | money(amount: MonthlyRent) | date(need_by: time.Date)

fn dealbreakers_of(mine: Side) -> List<Dealbreaker> {
  claim every dealbreaker: Dealbreaker { result.has(dealbreaker) == is_set(mine, dealbreaker) }

  var all = mine.lifestyle.dealbreakers.map(answer => Dealbreaker.answer(answer))
  if mine.limits.is_money_marked { all.push(:money(mine.amount)) }
  if mine.limits.need_by is some(day) { all.push(:date(day)) }
  all
}

// ## The rule, written plainly

spec fn is_set(mine: Side, dealbreaker: Dealbreaker) -> Bool {
  match dealbreaker {
    :answer(refused) => mine.lifestyle.dealbreakers.has(refused)
    :money(amount) => mine.limits.is_money_marked and amount == mine.amount
    :date(day) => mine.limits.need_by == day
  }
}

spec fn blocks(dealbreaker: Dealbreaker, mine: Side, theirs: Side) -> Bool {
  is_set(mine, dealbreaker) and match dealbreaker {
    :answer(refused) => theirs.lifestyle.answers.has(refused)
    :money(_) => (mine.is_host and not theirs.is_host and mine.amount > theirs.amount)
      or (theirs.is_host and not mine.is_host and theirs.amount > mine.amount)
    :date(day) => theirs.start > day
  }
}

// `dropped` lets a claim ask what would happen without one of my dealbreakers.
spec fn would_accept(mine: Side, theirs: Side, dropped: Dealbreaker?) -> Bool {
  (every refused in mine.lifestyle.dealbreakers {
    dropped == :answer(refused) or not theirs.lifestyle.answers.has(refused)
  })
    and (dropped is some(:money(_)) or not blocks(:money(mine.amount), mine, theirs))
    and (dropped is some(:date(_))
      or not (mine.limits.need_by is some(day) and blocks(:date(day), mine, theirs)))
}

spec fn would_pass(mine: Side, theirs: Side, dropped: Dealbreaker?) -> Bool {
  would_accept(mine, theirs, dropped) and would_accept(theirs, mine, none)
}

// ## Who fits

fn is_over_budget(one: Side, other: Side) -> Bool {
  one.is_host != other.is_host
    and if one.is_host { one.amount > other.amount } else { other.amount > one.amount }
}

fn is_too_late(mine: Side, theirs: Side) -> Bool {
  mine.limits.need_by is some(day) and theirs.start > day
}

fn breaks_my_money_limit(mine: Side, theirs: Side) -> Bool {
  mine.limits.is_money_marked and is_over_budget(mine, theirs)
}

// Those of my dealbreakers that they break.
pub fn clashes(mine: Side, theirs: Side) -> List<Dealbreaker> {
  claim every dealbreaker: Dealbreaker {
    result.has(dealbreaker) == blocks(dealbreaker, mine, theirs)
  }

  var found = theirs.lifestyle.answers
    .filter(answer => mine.lifestyle.dealbreakers.has(answer))
    .map(answer => Dealbreaker.answer(answer))
  if breaks_my_money_limit(mine, theirs) { found.push(:money(mine.amount)) }
  if mine.limits.need_by is some(day) and is_too_late(mine, theirs) { found.push(:date(day)) }
  found
}

fn can_live_with_but_for_money(mine: Side, theirs: Side) -> Bool {
  theirs.lifestyle.answers.all(answer => not mine.lifestyle.dealbreakers.has(answer))
    and not is_too_late(mine, theirs)
}

fn can_live_with(mine: Side, theirs: Side) -> Bool {
  can_live_with_but_for_money(mine, theirs) and not breaks_my_money_limit(mine, theirs)
}

pub fn is_match(mine: Side, theirs: Side) -> Bool {
  claim result == would_pass(mine, theirs, none)

  can_live_with(mine, theirs) and can_live_with(theirs, mine)
}

// Nobody is offered someone who wouldn't be offered them in return.
pub proof fn matches_are_mutual(host: Side, seeker: Side) {
  claim is_match(host, seeker) == is_match(seeker, host)
}

// ## What each dealbreaker costs

fn is_blocked_only_by(dealbreaker: Dealbreaker, mine: Side, theirs: Side) -> Bool {
  // Nobody gives up a dealbreaker for a pairing that then doesn't appear, or that they had already.
  claim result == (not is_match(mine, theirs) and would_pass(mine, theirs, dealbreaker))

  not can_live_with(mine, theirs)
    and can_live_with(theirs, mine)
    and (dealbreaker is :money(_) or not breaks_my_money_limit(mine, theirs))
    and (dealbreaker is :date(_) or not is_too_late(mine, theirs))
    and theirs.lifestyle.answers.all(answer => {
      dealbreaker == :answer(answer) or not mine.lifestyle.dealbreakers.has(answer)
    })
}

// Whether they don't fit, and would if I dropped one dealbreaker.
pub fn is_one_away(mine: Side, theirs: Side) -> Bool {
  claim result
    == (not is_match(mine, theirs)
      and any dropped: Dealbreaker { is_set(mine, dropped) and would_pass(mine, theirs, dropped) })

  dealbreakers_of(mine).any(dealbreaker => is_blocked_only_by(dealbreaker, mine, theirs))
}

// How many more of `others` would be matches if this dealbreaker were dropped.
fn cost_of(dealbreaker: Dealbreaker, mine: Side, others: [Side]) -> Int {
  claim others.count(theirs => is_match(mine, theirs)) + result
    == others.count(theirs => would_pass(mine, theirs, dealbreaker))

  others.count(theirs => is_blocked_only_by(dealbreaker, mine, theirs))
}

// Whether `changed` is `mine` without this one dealbreaker.
pub spec fn is_without(dropped: Dealbreaker, mine: Side, changed: Side) -> Bool {
  identical(changed, match dropped {
    :answer(answer) => Side { ..mine, lifestyle: with_dealbreaker(mine.lifestyle, answer, false) }
    :money(_) => Side { ..mine, limits: Limits { ..mine.limits, is_money_marked: false } }
    :date(_) => Side { ..mine, limits: Limits { ..mine.limits, need_by: none } }
  })
}

// Dropping one does just what its count assumed.
pub proof fn drop_as_counted(dropped: Dealbreaker, mine: Side, changed: Side, others: [Side]) {
  require is_without(dropped, mine, changed)
  claim others.count(theirs => would_pass(changed, theirs, none))
    == others.count(theirs => would_pass(mine, theirs, dropped))
}

// ## Steps

// The smallest change to a limit's figure that brings more matches, and how many it brings.
pub data Step { change: Adjustment, count: Int }

// Whether becoming `changed` loses none of my matches, and brings just this many more.
spec fn brings(count: Int, mine: Side, changed: Side, others: [Side]) -> Bool {
  (every theirs in others { not is_match(mine, theirs) or is_match(changed, theirs) })
    and others.count(theirs => is_match(changed, theirs))
      == others.count(theirs => is_match(mine, theirs)) + count
}

spec fn brings_none(mine: Side, changed: Side, others: [Side]) -> Bool {
  every theirs in others { is_match(mine, theirs) or not is_match(changed, theirs) }
}

spec fn with_date(mine: Side, need_by: time.Date) -> Side {
  Side { ..mine, limits: Limits { ..mine.limits, need_by } }
}

// Rule 10 in NOTES.md, for each limit. If there's no step, no figure at all would bring a match.
spec fn is_money_step(step: Step?, mine: Side, others: [Side]) -> Bool {
  match step {
    none => every amount: MonthlyRent { brings_none(mine, Side { ..mine, amount }, others) }
    some(Step { change: :amount(from, to), count }) => from == mine.amount
      and count > 0
      and brings(count, mine, Side { ..mine, amount: to }, others)
      and every amount: MonthlyRent {
        (if mine.is_host { amount <= to } else { amount >= to })
          or brings_none(mine, Side { ..mine, amount }, others)
      }
    else => false
  }
}

spec fn is_date_step(step: Step?, mine: Side, others: [Side]) -> Bool {
  match step {
    none => every day: time.Date { brings_none(mine, with_date(mine, day), others) }
    some(Step { change: :need_by(some(from), some(to)), count }) => mine.limits.need_by == from
      and from < to
      and count > 0
      and brings(count, mine, with_date(mine, to), others)
      and every day: time.Date { day >= to or brings_none(mine, with_date(mine, day), others) }
    else => false
  }
}

spec fn is_step_for(dealbreaker: Dealbreaker, step: Step?, mine: Side, others: [Side]) -> Bool {
  match dealbreaker {
    :answer(_) => step is none
    :money(_) => is_money_step(step, mine, others)
    :date(_) => is_date_step(step, mine, others)
  }
}

// A new amount satisfies their money limit as well as mine, so this looks past both.
fn money_step(mine: Side, others: [Side]) -> Step? {
  proved require mine.limits.is_money_marked
  claim is_money_step(result, mine, others)

  in_reach = others.filter(theirs => {
    is_over_budget(mine, theirs)
      and can_live_with_but_for_money(mine, theirs)
      and can_live_with_but_for_money(theirs, mine)
  })

  amounts = in_reach.map(theirs => theirs.amount)
  nearest = try (if mine.is_host { amounts.max() } else { amounts.min() })
  Step {
    change: :amount(mine.amount, nearest),
    count: in_reach.count(theirs => theirs.amount == nearest),
  }
}

fn date_step(need_by: time.Date, mine: Side, others: [Side]) -> Step? {
  proved require mine.limits.need_by == need_by
  claim is_date_step(result, mine, others)

  in_reach = others.filter(theirs => is_blocked_only_by(:date(need_by), mine, theirs))
  nearest = try in_reach.map(theirs => theirs.start).min()
  prove every theirs in in_reach { nearest <= theirs.start }
  prove every theirs in others {
    Int(is_match(with_date(mine, nearest), theirs))
      == Int(is_match(mine, theirs))
        + Int(is_blocked_only_by(:date(need_by), mine, theirs) and theirs.start == nearest)
  }

  Step {
    change: :need_by(need_by, nearest),
    count: in_reach.count(theirs => theirs.start == nearest),
  }
}

fn step_for(dealbreaker: Dealbreaker, mine: Side, others: [Side]) -> Step? {
  proved require is_set(mine, dealbreaker)
  claim is_step_for(dealbreaker, result, mine, others)

  match dealbreaker {
    :answer(_) => none
    :money(_) => money_step(mine, others)
    :date(need_by) => date_step(need_by, mine, others)
  }
}

// ## The whole tally

pub data Cost { dealbreaker: Dealbreaker, count: Int, step: Step? = none }

// The numbers in a panel, which mean the same for a host and a seeker. The other side of the board
// is in two parts: what the reader has `hidden`, and the `others`. A host has nothing hidden.
//
// Hiding a room leaves the totals as they were. But no Drop or step would make it appear, so it's
// in no cost.
pub data Tally {
  total: Int,            // everyone on the other side, hidden or not
  matches: Int,          // those who fit, hidden or not
  costs: List<Cost>,     // what each dealbreaker costs, among those who aren't hidden
  hidden_one_away: Int,  // those who are hidden, and would otherwise be in a cost
}

pub spec fn Tally.is_right(self, mine: Side, others: [Side], hidden: [Side]) -> Bool {
  shown = others.count(theirs => would_pass(mine, theirs, none))
  @total == others.size + hidden.size
    and @matches == shown + hidden.count(theirs => would_pass(mine, theirs, none))
    and @hidden_one_away == hidden.count(theirs => is_one_away(mine, theirs))
    and @costs.map(cost => cost.dealbreaker) == dealbreakers_of(mine)
    and (every cost in @costs { is_step_for(cost.dealbreaker, cost.step, mine, others) })
    and every cost in @costs {
      shown + cost.count == others.count(theirs => would_pass(mine, theirs, cost.dealbreaker))
    }
}

pub fn tally(mine: Side, others: [Side], hidden: [Side] = []) -> Tally {
  claim result.is_right(mine, others, hidden)
  claim result.matches
    == others.count(theirs => is_match(mine, theirs))
      + hidden.count(theirs => is_match(mine, theirs))
  claim result.costs.map(cost => cost.dealbreaker) == dealbreakers_of(mine)
  claim every cost in result.costs { cost.count == cost_of(cost.dealbreaker, mine, others) }

  Tally {
    total: others.size + hidden.size,
    matches: count_matches(mine, others) + count_matches(mine, hidden),
    costs: dealbreakers_of(mine).map(dealbreaker => {
      Cost {
        dealbreaker,
        count: cost_of(dealbreaker, mine, others),
        step: step_for(dealbreaker, mine, others),
      }
    }),
    hidden_one_away: hidden.count(theirs => is_one_away(mine, theirs)),
  }
}

pub fn count_matches(mine: Side, others: [Side]) -> Int {
  others.count(theirs => is_match(mine, theirs))
}

// ## Marking and dropping an answer

pub fn with_dealbreaker(mine: Lifestyle, answer: Answer, is_marked: Bool) -> Lifestyle {
  claim result.answers == mine.answers
  claim every other: Answer {
    result.dealbreakers.has(other)
      == if other == answer { is_marked } else { mine.dealbreakers.has(other) }
  }

  // Dropping one does just what its count assumed.
  claim is_marked or result.dealbreakers == mine.dealbreakers.filter(kept => kept != answer)

  var dealbreakers = mine.dealbreakers.filter(kept => kept != answer)
  if is_marked { dealbreakers.push(answer) }
  Lifestyle { answers: mine.answers, dealbreakers }
}

// Drop and then Undo leaves someone with the dealbreakers and the matches that they had.
pub proof fn undo_restores(mine: Side, dropped: Answer, theirs: Side) {
  require mine.lifestyle.dealbreakers.has(dropped)

  spec undone = with_dealbreaker(with_dealbreaker(mine.lifestyle, dropped, false), dropped, true)
  claim every answer: Answer {
    undone.dealbreakers.has(answer) == mine.lifestyle.dealbreakers.has(answer)
  }

  claim is_match(Side { ..mine, lifestyle: undone }, theirs) == is_match(mine, theirs)
}
