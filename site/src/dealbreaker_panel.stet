// Shows what each of someone's dealbreakers costs them, and lets them drop or stretch it.
import icons { Icon }
import locale
import ../../share/questions { Answer }
import ../../src/hosting
import ../../src/limits { Adjustment }
import ../../src/matching { Cost, Dealbreaker, Step, Tally }
import ../../src/profile
import ./answer_chips { AnswerIcon }
import ./undo
import ./wording { Passed, price }

// A seeker's own dealbreakers, or those of a room that they host.
pub type Whose = mine | room(id: Text)

// Says how many there are on the other side of the board, as in "3 rooms".
fn Whose.others(self, count: Int) -> Text {
  if self is :mine {
    count.with_noun("room", "rooms")
  } else {
    count.with_noun("seeker", "seekers")
  }
}

fn Whose.label(self, dealbreaker: Dealbreaker) -> Text {
  match (dealbreaker, self) {
    (:answer(answer), :mine) => answer.refused_in(:home)
    (:answer(answer), :room(_)) => answer.refused_in(:person)
    (:money(budget), :mine) => "Rent over my budget of {price(budget)}"
    (:money(rent), :room(_)) => "Budget under the rent of {price(rent)}"
    (:date(day), :mine) => "Need a room by {locale.date(day)}"
    (:date(day), :room(_)) => "Need someone by {locale.date(day)}"
  }
}

// What a step's button offers, and what's said once it's saved.
fn Whose.wording(self, step: Step) -> (Text, Text) {
  match (step.change, self) {
    (:amount(_, to), :mine) =>
      ("Raise your budget to {price(to)}", "Your budget is now {price(to)}.")
    (:amount(_, to), :room(_)) => ("Lower the rent to {price(to)}", "The rent is now {price(to)}.")
    (:need_by(_, some(to)), _) =>
      ("Move your date to {locale.date(to)}", "Your date is now {locale.date(to)}.")
    else => panic("a step always leads to a figure")
  }
}

// This orders rows that tie, and keeps a limit in its row when its figure changes.
fn place_of(dealbreaker: Dealbreaker) -> Int {
  match dealbreaker {
    :money(_) => -2
    :date(_) => -1
    :answer(answer) => Int(answer)
  }
}

// What a button on the panel saves.
pub type Change = answer(Answer, is_marked: Bool) | limit(Adjustment)

fn dropping(dealbreaker: Dealbreaker) -> Change {
  match dealbreaker {
    :answer(answer) => :answer(answer, false)
    :money(_) => :limit(:money(false))
    :date(day) => :limit(:need_by(day, none))
  }
}

fn Change.undoing(self) -> Change {
  match self {
    :answer(answer, is_marked) => :answer(answer, not is_marked)
    :limit(:money(is_marked)) => :limit(:money(not is_marked))
    :limit(:amount(from, to)) => :limit(:amount(to, from))
    :limit(:need_by(from, to)) => :limit(:need_by(to, from))
  }
}

pub fn save(whose: Whose, change: Change) {
  match (whose, change) {
    (:mine, :answer(answer, is_marked)) => await Server.profile.set_dealbreaker(answer, is_marked)
    (:mine, :limit(adjustment)) => await Server.profile.adjust(adjustment)
    (:room(id), :answer(answer, is_marked)) =>
      await Server.hosting.set_dealbreaker(id, answer, is_marked)
    (:room(id), :limit(adjustment)) => await Server.hosting.adjust(id, adjustment)
  }
}

fn save_with_undo(whose: Whose, change: Change, news: Text) {
  await save(whose, change)
  undo.offer(news, :save(whose, change.undoing()))
}

pub view DealbreakerPanel(tally: Tally, whose: Whose) {
  var is_unfolded = false  // Only a phone's styles fold it.
  live costs = tally.costs.sorted_by(cost => (-cost.count, place_of(cost.dealbreaker)))
  live highest = @costs.first()?.count else 0

  <aside class="card stack" class.folded={@costs.size > 1 and not @is_unfolded}>
    <h2>"What your dealbreakers cost"</h2>
    if tally.total > 0 { <Breakdown tally={tally} whose={whose}/> }
    <ul class="costs">
      for cost in @costs key place_of(cost.dealbreaker) {
        <CostRow cost={cost} highest={@highest} whose={whose}/>
      }
    </ul>
    if @costs.size > 1 {
      <button
        class="small unfold"
        aria-expanded={@is_unfolded}
        on.click={@is_unfolded = not @is_unfolded}
      >
        if @is_unfolded { "Show just the top one" } else { "Show all {@costs.size} dealbreakers" }
      </button>
    }
    <small class="muted footnote">
      if @costs.is_empty() {
        "You have no dealbreakers."
      } else if @highest == 0 {
        "Dropping any one of these wouldn't add a match just now."
      } else {
        "Each count is how many more would appear if you dropped only that one."
      }
    </small>
  </aside>
}

view Breakdown(tally: Tally, whose: Whose) {
  // No pairing is counted beside two dealbreakers, so the counts can be added up.
  live one_away = tally.costs.sum(cost => cost.count)
  live further = tally.total - tally.matches - @one_away - tally.hidden_one_away

  <div class="breakdown">
    <p class="muted">"Of {whose.others(tally.total)} on the board:"</p>
    <div class="track" aria-hidden="true">
      <span class="fits" style.flex-grow="{tally.matches}"></span>
      <span class="one-away" style.flex-grow="{@one_away}"></span>
      <span class="hidden-one-away" style.flex-grow="{tally.hidden_one_away}"></span>
      <span class="further" style.flex-grow="{@further}"></span>
    </div>
    <dl>
      <div><dt><i class="fits"></i> "Fit both ways"</dt><dd>"{tally.matches}"</dd></div>
      <div>
        <dt><i class="one-away"></i> "Blocked by just one of yours"</dt><dd>"{@one_away}"</dd>
      </div>
      if tally.hidden_one_away > 0 {
        <div>
          <dt><i class="hidden-one-away"></i> "Hidden, and blocked by one of yours"</dt>
          <dd>"{tally.hidden_one_away}"</dd>
        </div>
      }
      <div>
        <dt><i class="further"></i> "Blocked by several, or by theirs"</dt><dd>"{@further}"</dd>
      </div>
    </dl>
  </div>
}

view CostRow(cost: Cost, highest: Int, whose: Whose) {
  live label = whose.label(cost.dealbreaker)
  live is_costliest = cost.count > 0 and cost.count == highest

  <li class.costliest={@is_costliest}>
    if @is_costliest { <small class="flag">"Costing you the most"</small> }
    <span class="name">
      match cost.dealbreaker {
        :answer(answer) => <AnswerIcon answer={answer}/>
        :money(_) => <Icon name={icons.wallet}/>
        :date(_) => <Icon name={icons.calendar}/>
      }
      {@label}
    </span>
    <strong class="count" class.muted={cost.count == 0}>"+{whose.others(cost.count)}"</strong>
    <button
      class="small"
      aria-label="Drop {@label}"
      on.click={
        news = "“{@label}” is no longer a dealbreaker."
        await save_with_undo(whose, dropping(cost.dealbreaker), news)
      }
    >
      "Drop"
    </button>
    if cost.dealbreaker is :date(day) { <div class="below"><Passed day={day}/></div> }
    <div class="track" aria-hidden="true">
      <span class="one-away" style.width="{cost.count * 100 / max(highest, 1)}%"></span>
    </div>
    if cost.step is some(step) {
      (offer, news) = whose.wording(step)
      <button class="small step" on.click={await save_with_undo(whose, :limit(step.change), news)}>
        "{offer}: +{whose.others(step.count)}"
      </button>
    }
  </li>
}
