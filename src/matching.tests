import ./cast { lifestyle }

test "a pairing has to pass in both directions" {
  cat_owner = lifestyle(has: [:cats], refuses: [:smoking_indoors])
  expect is_match(cat_owner, lifestyle(has: [:smoking_outside], refuses: [:dogs]))
  expect not is_match(cat_owner, lifestyle(has: [:smoking_indoors]))
  expect not is_match(cat_owner, lifestyle(refuses: [:cats]))
}

test "a second pet doesn't hide the first" {
  expect not is_match(lifestyle(refuses: [each(:cats, :dogs)]), lifestyle(has: [:cats, :dogs]))
}

test "someone's own answer can be their dealbreaker, as for a dog that hates dogs" {
  dog_owner = lifestyle(has: [:dogs], refuses: [:dogs])
  expect is_match(dog_owner, lifestyle()) and not is_match(dog_owner, lifestyle(has: [:dogs]))
}

test "a dealbreaker's count has only the pairings that it alone blocks" {
  mine = lifestyle(has: [:daily_guests], refuses: [:cats, :dogs, :smoking_indoors])
  counted = tally(mine, [
    lifestyle(),
    lifestyle(has: [:cats]),
    lifestyle(has: [:cats, :other_pets]),
    lifestyle(has: [:smoking_indoors]),
    lifestyle(has: [:cats, :dogs]),
    lifestyle(has: [:dogs, :smoking_indoors]),
    lifestyle(has: [:dogs], refuses: [:daily_guests]),
  ])

  expect counted.total == 7 and counted.matches == 1
  expect counted.costs.map(cost => "{cost.dealbreaker.name} {cost.count}")
    == ["cats 2", "dogs 0", "smoking_indoors 1"]
}

test "on an empty board, a dealbreaker costs nothing" {
  expect tally(lifestyle(refuses: [:cats]), [])
    == Tally { total: 0, matches: 0, costs: [Cost { dealbreaker: :cats, count: 0 }] }
}

test "marking a dealbreaker twice, as from two tabs, marks it once" {
  marked = with_dealbreaker(lifestyle(refuses: [:cats, :dogs]), :dogs, true)
  expect marked.dealbreakers == [Answer.cats, :dogs]
}
