// How a dealbreaker is put to its owner, in the forms, the panel and a request's card.
import locale
import ../../share/questions { Subject }
import ../../src/matching { Dealbreaker, Step }
import ./wording { price }

pub table money_label(owner: Subject) -> Str {
  :person => "Rent over my budget"
  :home   => "Budget under the rent"
}

pub table date_label(owner: Subject) -> Str {
  :person => "Need a room by"
  :home   => "Need someone by"
}

pub fn label_of(dealbreaker: Dealbreaker, owner: Subject) -> Text {
  match dealbreaker {
    :answer(answer) => answer.refused_in(owner.other())
    :money(amount) => "{money_label(owner)} of {price(amount)}"
    :date(day) => "{date_label(owner)} {locale.date(day)}"
  }
}

// Says how many there are on the other side of the board, as in "3 rooms".
pub fn on_other_side(count: Int, owner: Subject) -> Text {
  match owner {
    :person => count.with_noun("room", "rooms")
    :home => count.with_noun("seeker", "seekers")
  }
}

// What a step's button offers, and what's said once it's saved.
pub fn step_wording(step: Step, owner: Subject) -> (Text, Text) {
  match (step.change, owner) {
    (:amount(_, to), :person) =>
      ("Raise your budget to {price(to)}", "Your budget is now {price(to)}.")
    (:amount(_, to), :home) => ("Lower the rent to {price(to)}", "The rent is now {price(to)}.")
    (:need_by(_, some(to)), _) =>
      ("Move your date to {locale.date(to)}", "Your date is now {locale.date(to)}.")
    else => panic("a step always leads to a figure")
  }
}

// The sentences that say which of the owner's dealbreakers rule a request out.
pub fn reasons(clashes: [Dealbreaker], owner: Subject, other_name: Str) -> List<Text> {
  var answers = List<Text>(), sentences = List<Text>()
  for clash in clashes {
    match (clash, owner) {
      (:answer(answer), _) => answers.push("“{answer.refused_in(owner.other())}”")
      (:money(budget), :person) =>
        sentences.push("The rent is over your budget of {price(budget)}.")
      (:money(rent), :home) =>
        sentences.push("{other_name}'s budget is under your rent of {price(rent)}.")
      (:date(day), :person) =>
        sentences.push("You need a room by {locale.date(day)}, and this one is available later.")
      (:date(day), :home) =>
        sentences.push("You need someone by {locale.date(day)}, and {other_name} is moving later.")
    }
  }

  if not answers.is_empty() {
    sentences.insert(0, "You've ruled out {locale.list(answers)}, which {other_name} has answered.")
  }

  sentences
}
