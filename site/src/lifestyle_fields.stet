// The four questions as form fields, which hosts and seekers both fill in.
import editing { Draft }
import ../../share/questions { Answer, Answers, Lifestyle, Question, Subject, with_answer }

pub view LifestyleFields(edit lifestyle: Draft<Lifestyle>, subject: Subject) {
  <div class="questions" tabindex="-1" form-part={edit @lifestyle.answers}>
    for question in Question.all {
      prompt = if subject is :home { question.for_host } else { question.for_seeker }
      <div class="question">
        <fieldset>
          <legend>{prompt}</legend>
          for answer in question.answers() {
            <AnswerChoice answer={answer} subject={subject} answers={edit @lifestyle.answers}/>
          }
        </fieldset>
        <fieldset>
          <legend class="muted">"I couldn't live with"</legend>
          for answer in question.answers() {
            refused = answer.refused_in(subject.other())
            <label class="choice dealbreaker">
              <input
                type="checkbox"
                aria-label="Dealbreaker: {refused}"
                value={answer}
                checked={edit @lifestyle.dealbreakers}
              />
              {refused}
            </label>
          }
        </fieldset>
      </div>
    }
  </div>
}

view AnswerChoice(answer: Answer, subject: Subject, edit answers: Draft<Answers>) {
  live given = @answers.filter_map(part => part.value())

  // The list is rebuilt item by item, since `set` only takes answers that are complete.
  fn choose(is_chosen: Bool) {
    chosen = if is_chosen { with_answer(@given, answer) } else { @given.filter(it => it != answer) }
    @answers.clear()
    for kept in chosen { @answers.push(Draft.of(kept)) }
  }

  label = "Answer: {answer.said_of(subject)}"

  <label class="choice">
    if answer.question is :pets {
      <input
        type="checkbox"
        aria-label={label}
        checked={@given.has(answer)}
        on.change={choose(checked)}
      />
    } else {
      <input
        type="radio"
        name="answer-{answer.question.name}"
        aria-label={label}
        checked={@given.has(answer)}
        on.change={choose(checked)}
      />
    }
    {answer.said_of(subject)}
  </label>
}
