// Shows what each of someone's dealbreakers costs them, and offers to drop or stretch it. The
// screen that draws it does the saving.
import icons { Icon }
import ../../share/questions { Subject }
import ../../src/matching { Cost, Dealbreaker, Tally }
import ./answer_chips { AnswerIcon }
import ./changes { Tweak, dropping }
import ./dealbreaker_wording { label_of, on_other_side, step_wording }
import ./wording { Passed }

// This orders rows that tie, and keeps a limit in its row when its figure changes.
fn place_of(dealbreaker: Dealbreaker) -> Int {
  match dealbreaker {
    :money(_) => -2
    :date(_) => -1
    :answer(answer) => Int(answer)
  }
}

// What a Drop or a step asks the panel's screen to save, and what to say once it has.
pub data Press { tweak: Tweak, news: Text }

pub view DealbreakerPanel(tally: Tally, owner: Subject, on.press: Press) {
  var is_unfolded = false  // Only a phone's styles fold it.
  live costs = tally.costs.sorted_by(cost => (-cost.count, place_of(cost.dealbreaker)))
  live highest = @costs.first()?.count else 0

  <aside class="card stack" class.folded={@costs.size > 1 and not @is_unfolded}>
    <h2>"What your dealbreakers cost"</h2>
    if tally.total > 0 { <Breakdown tally={tally} owner={owner}/> }
    <ul class="costs">
      for cost in @costs key place_of(cost.dealbreaker) {
        <CostRow cost={cost} highest={@highest} owner={owner} on.press={await on.press(value)}/>
      }
    </ul>
    if @costs.size > 1 {
      <button
        class="small unfold"
        aria-expanded={@is_unfolded}
        on.click={@is_unfolded = not @is_unfolded}
      >
        if @is_unfolded { "Show just the top one" } else { "Show all {@costs.size} dealbreakers" }
      </button>
    }
    <small class="muted footnote">
      if @costs.is_empty() {
        "You have no dealbreakers."
      } else if @highest == 0 {
        "Dropping any one of these wouldn't add a match just now."
      } else {
        "Each count is how many more would appear if you dropped only that one."
      }
    </small>
  </aside>
}

view Breakdown(tally: Tally, owner: Subject) {
  // No pairing is counted beside two dealbreakers, so the counts can be added up.
  live one_away = tally.costs.sum(cost => cost.count)
  live further = tally.total - tally.matches - @one_away - tally.hidden_one_away

  <div class="breakdown">
    <p class="muted">"Of {on_other_side(tally.total, owner)} on the board:"</p>
    <div class="track" aria-hidden="true">
      <span class="fits" style.flex-grow="{tally.matches}"></span>
      <span class="one-away" style.flex-grow="{@one_away}"></span>
      <span class="hidden-one-away" style.flex-grow="{tally.hidden_one_away}"></span>
      <span class="further" style.flex-grow="{@further}"></span>
    </div>
    <dl>
      <div><dt><i class="fits"></i> "Fit both ways"</dt><dd>"{tally.matches}"</dd></div>
      <div>
        <dt><i class="one-away"></i> "Blocked by just one of yours"</dt><dd>"{@one_away}"</dd>
      </div>
      if tally.hidden_one_away > 0 {
        <div>
          <dt><i class="hidden-one-away"></i> "Hidden, and blocked by one of yours"</dt>
          <dd>"{tally.hidden_one_away}"</dd>
        </div>
      }
      <div>
        <dt><i class="further"></i> "Blocked by several, or by theirs"</dt><dd>"{@further}"</dd>
      </div>
    </dl>
  </div>
}

view CostRow(cost: Cost, highest: Int, owner: Subject, on.press: Press) {
  live label = label_of(cost.dealbreaker, owner)
  live is_costliest = cost.count > 0 and cost.count == highest

  <li class.costliest={@is_costliest}>
    if @is_costliest { <small class="flag">"Costing you the most"</small> }
    <span class="name">
      match cost.dealbreaker {
        :answer(answer) => <AnswerIcon answer={answer}/>
        :money(_) => <Icon name={icons.wallet}/>
        :date(_) => <Icon name={icons.calendar}/>
      }
      {@label}
    </span>
    <strong class="count" class.muted={cost.count == 0}>
      "+{on_other_side(cost.count, owner)}"
    </strong>
    <button
      class="small"
      aria-label="Drop {@label}"
      on.click={
        news = "“{@label}” is no longer a dealbreaker."
        await on.press(Press { tweak: dropping(cost.dealbreaker), news })
      }
    >
      "Drop"
    </button>
    if cost.dealbreaker is :date(day) { <div class="below"><Passed day={day}/></div> }
    <div class="track" aria-hidden="true">
      <span class="one-away" style.width="{cost.count * 100 / max(highest, 1)}%"></span>
    </div>
    if cost.step is some(step) {
      (offer, news) = step_wording(step, owner)
      <button
        class="small step"
        on.click={await on.press(Press { tweak: :limit(step.change), news })}
      >
        "{offer}: +{on_other_side(step.count, owner)}"
      </button>
    }
  </li>
}
