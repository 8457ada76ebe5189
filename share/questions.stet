// The short list of questions that hosts and seekers both answer. A host answers for the home, and
// a seeker for themselves.

pub table Question | title: Str    | for_seeker: Str                      | for_host: Str {
  pets             | "Pets"        | "Which pets would move in with you?" | "Which pets live here?"
  smoking          | "Smoking"     | "Do you smoke or vape?"              | "Does anyone here smoke or vape?"
  guests           | "Guests"      | "How often do you have people over?" | "How often do people come over?"
  quiet_hours      | "Quiet hours" | "When do you quiet down at night?"   | "When does the home go quiet?"
}

// Each label makes sense without its question, since it's often shown alone. A page gets it by
// way of `said_of` or `refused_in`.
pub table Answer  | question: Question | label: Str {
  no_pets         | :pets              | "Bringing no pets"
  cats            | :pets              | "Cats"
  dogs            | :pets              | "Dogs"
  other_pets      | :pets              | "Other pets"
  no_smoking      | :smoking           | "Non-smoker"
  smoking_outside | :smoking           | "Smoking outside"
  smoking_indoors | :smoking           | "Smoking indoors"
  rare_guests     | :guests            | "Hardly any guests"
  weekly_guests   | :guests            | "Guests most weeks"
  daily_guests    | :guests            | "Guests most days"
  quiet_by_ten    | :quiet_hours       | "Quiet by 10 pm"
  quiet_by_twelve | :quiet_hours       | "Quiet by midnight"
  no_quiet_hours  | :quiet_hours       | "No quiet hours"
}

// Whom an answer describes, or whose a dealbreaker is. A host speaks for a home, and a seeker for a
// person.
pub type Subject = home | person

pub fn Subject.other(self) -> Subject {
  if self is :home { :person } else { :home }
}

// A bare "No pets" or "No smoking" would read as a ban.
pub table Answer.said_of(self, subject: Subject) -> Str {
  :no_pets    | :home => "No pets live here"
  :no_smoking | :home => "Nobody here smokes"
  _           | _     => @label
}

// As a dealbreaker, which follows "I couldn't live with".
pub table Answer.refused_in(self, subject: Subject) -> Str {
  :no_pets    | :home   => "A home with no pets"
  :no_pets    | :person => "Someone with no pets"
  :no_smoking | :home   => "A home where nobody smokes"
  :no_smoking | :person => "Someone who doesn't smoke"
  _           | _       => @label
}

pub fn Question.answers(self) -> List<Answer> {
  Answer.all.filter(answer => answer.question == self)
}

// A home can have cats and dogs at once. Every other answer excludes the rest of its question's.
pub fn Answer.is_a_pet(self) -> Bool { self is :cats | :dogs | :other_pets }

fn can_both_be_given(one: Answer, other: Answer) -> Bool {
  one.question != other.question or (one != other and one.is_a_pet() and other.is_a_pet())
}

// Skipping a question would get someone past every dealbreaker about it.
pub fn is_complete(answers: [Answer]) -> Bool {
  claim if result {
    every asked in Question.all {
      any given in answers { given.question == asked }
    }
  }

  for i, answer in answers {
    if not answers[..i].all(earlier => can_both_be_given(earlier, answer)) { return false }
  }

  Question.all.all(question => answers.any(answer => answer.question == question))
}

// Adds `chosen`, in place of any answers that contradict it.
pub fn with_answer(answers: [Answer], chosen: Answer) -> List<Answer> {
  Answer.all.filter(answer => {
    answer == chosen or (answers.has(answer) and can_both_be_given(answer, chosen))
  })
}

pub fn has_no_repeats(answers: [Answer]) -> Bool {
  Answer.all.all(answer => answers.count(other => other == answer) <= 1)
}

pub type Answers = List<Answer> where is_complete(it), "Answer all four questions."
pub type Dealbreakers = List<Answer> where has_no_repeats(it), "Mark each answer only once."

// How someone lives, and the answers that they couldn't live with.
pub data Lifestyle { answers: Answers, dealbreakers: Dealbreakers }
