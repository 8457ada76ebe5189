import ./cast { april_first, lifestyle }
import ./rows { Limits }

// Someone who has no limits.
fn side(has: [Answer] = [], refuses: [Answer] = []) -> Side {
  Side {
    is_host: false,
    lifestyle: lifestyle(has, refuses),
    amount: 800,
    start: april_first,
    limits: Limits {},
  }
}

test "a pairing has to pass in both directions" {
  cat_owner = side(has: [:cats], refuses: [:smoking_indoors])
  expect is_match(cat_owner, side(has: [:smoking_outside], refuses: [:dogs]))
  expect not is_match(cat_owner, side(has: [:smoking_indoors]))
  expect not is_match(cat_owner, side(refuses: [:cats]))
}

test "a second pet doesn't hide the first" {
  expect not is_match(side(refuses: [each(:cats, :dogs)]), side(has: [:cats, :dogs]))
}

test "someone's own answer can be their dealbreaker, as for a dog that hates dogs" {
  dog_owner = side(has: [:dogs], refuses: [:dogs])
  expect is_match(dog_owner, side()) and not is_match(dog_owner, side(has: [:dogs]))
}

test "a dealbreaker's count has only the pairings that it alone blocks" {
  mine = side(has: [:daily_guests], refuses: [:cats, :dogs, :smoking_indoors])
  counted = tally(mine, [
    side(),
    side(has: [:cats]),
    side(has: [:cats, :other_pets]),
    side(has: [:smoking_indoors]),
    side(has: [:cats, :dogs]),
    side(has: [:dogs, :smoking_indoors]),
    side(has: [:dogs], refuses: [:daily_guests]),
  ])

  expect counted.total == 7 and counted.matches == 1
  expect counted.costs.map(cost => (cost.dealbreaker, cost.count))
    == [(Dealbreaker.answer(:cats), 2), (:answer(:dogs), 0), (:answer(:smoking_indoors), 1)]
}

test "on an empty board, a dealbreaker costs nothing" {
  expect tally(side(refuses: [:cats]), [])
    == Tally { total: 0, matches: 0, costs: [Cost { dealbreaker: :answer(:cats), count: 0 }] }
}

test "marking a dealbreaker twice, as from two tabs, marks it once" {
  marked = with_dealbreaker(lifestyle(refuses: [:cats, :dogs]), :dogs, true)
  expect marked.dealbreakers == [Answer.cats, :dogs]
}
