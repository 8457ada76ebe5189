import ./cast { april_first, day, lifestyle }
import ./rows { Limits }

// Someone who has no limits.
fn side(has: [Answer] = [], refuses: [Answer] = []) -> Side {
  Side {
    is_host: false,
    lifestyle: lifestyle(has, refuses),
    amount: 800,
    start: april_first,
    limits: Limits {},
  }
}

test "a pairing has to pass in both directions" {
  cat_owner = side(has: [:cats], refuses: [:smoking_indoors])
  expect is_match(cat_owner, side(has: [:smoking_outside], refuses: [:dogs]))
  expect not is_match(cat_owner, side(has: [:smoking_indoors]))
  expect not is_match(cat_owner, side(refuses: [:cats]))
}

test "a second pet doesn't cancel out the first" {
  expect not is_match(side(refuses: [each(:cats, :dogs)]), side(has: [:cats, :dogs]))
}

test "someone's own answer can be their dealbreaker, as for a dog that hates dogs" {
  dog_owner = side(has: [:dogs], refuses: [:dogs])
  expect is_match(dog_owner, side()) and not is_match(dog_owner, side(has: [:dogs]))
}

test "a dealbreaker's count has only the pairings that it alone blocks" {
  mine = side(has: [:daily_guests], refuses: [:cats, :dogs, :smoking_indoors])
  counted = tally(mine, [
    side(),
    side(has: [:cats]),
    side(has: [:cats, :other_pets]),
    side(has: [:smoking_indoors]),
    side(has: [:cats, :dogs]),
    side(has: [:dogs, :smoking_indoors]),
    side(has: [:dogs], refuses: [:daily_guests]),
  ])

  expect counted.total == 7 and counted.matches == 1
  expect counted.costs.map(cost => (cost.dealbreaker, cost.count))
    == [(Dealbreaker.answer(:cats), 2), (:answer(:dogs), 0), (:answer(:smoking_indoors), 1)]
}

test "those who are hidden are in the totals, and in no cost" {
  mine = side(refuses: [:cats, :dogs])
  hidden = [side(), side(has: [:cats]), side(has: [:dogs]), side(has: [:cats, :dogs])]
  counted = tally(mine, [side(), side(has: [:cats])], hidden)
  expect counted.total == 6 and counted.matches == 2 and counted.hidden_one_away == 2
  expect counted.costs.map(cost => cost.count) == [1, 0]
}

test "on an empty board, a dealbreaker costs nothing" {
  expect tally(side(refuses: [:cats]), []) == Tally {
    total: 0,
    matches: 0,
    costs: [Cost { dealbreaker: :answer(:cats), count: 0 }],
    hidden_one_away: 0,
  }
}

test "marking a dealbreaker twice, as from two tabs, marks it once" {
  marked = with_dealbreaker(lifestyle(refuses: [:cats, :dogs]), :dogs, true)
  expect marked.dealbreakers == [Answer.cats, :dogs]
}

// ## Against a slow model, which tries every amount and every day

type Few = Int where 1 <= it <= 6

// A room or a seeker, with few enough choices that ties are common.
data Sketch {
  amount: Few,
  start: Few,
  need_by: Few?,
  marks_money: Bool,
  has_dog: Bool,
  bans_dogs: Bool,
}

fn Sketch.as_side(self, is_host: Bool) -> Side {
  dogs = [Answer.dogs]
  Side {
    is_host,
    lifestyle: lifestyle(dogs.filter(_ => @has_dog), dogs.filter(_ => @bans_dogs)),
    amount: @amount,
    start: day(5, @start),
    limits: Limits {
      is_money_marked: @marks_money,
      need_by: @need_by.map(number => day(5, number)),
    },
  }
}

fn count_fitting(me: Sketch, is_host: Bool, others: [Sketch]) -> Int {
  others.count(other => {
    (room, seeker) = if is_host { (me, other) } else { (other, me) }
    not (room.amount > seeker.amount and (room.marks_money or seeker.marks_money))
      and room.start <= (seeker.need_by else 6)
      and seeker.start <= (room.need_by else 6)
      and not (room.has_dog and seeker.bans_dogs)
      and not (seeker.has_dog and room.bans_dogs)
  })
}

test "every count and step is what trying each figure finds" (
  me: Sketch,
  is_host: Bool,
  others: List<Sketch>,
) {
  now = count_fitting(me, is_host, others)
  var expected = List<Cost>()
  if me.bans_dogs {
    count = count_fitting(Sketch { ..me, bans_dogs: false }, is_host, others) - now
    expected.push(Cost { dealbreaker: :answer(:dogs), count })
  }

  if me.marks_money {
    var step: Step? = none
    for distance in reverse 1..6 {
      amount = Few.of(me.amount + if is_host { -distance } else { distance }) else continue
      count = count_fitting(Sketch { ..me, amount }, is_host, others) - now
      if count > 0 { step = Step { change: :amount(me.amount, amount), count } }
    }

    count = count_fitting(Sketch { ..me, marks_money: false }, is_host, others) - now
    expected.push(Cost { dealbreaker: :money(me.amount), count, step })
  }

  if me.need_by is some(need_by) {
    var step: Step? = none
    for later in reverse need_by + 1..=6 {
      count = count_fitting(Sketch { ..me, need_by: later }, is_host, others) - now
      if count > 0 {
        step = Step { change: :need_by(day(5, need_by), day(5, later)), count }
      }
    }

    count = count_fitting(Sketch { ..me, need_by: none }, is_host, others) - now
    expected.push(Cost { dealbreaker: :date(day(5, need_by)), count, step })
  }

  expect tally(me.as_side(is_host), others.map(other => other.as_side(not is_host)))
    == Tally { total: others.size, matches: now, costs: expected, hidden_one_away: 0 }
}
