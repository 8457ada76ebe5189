// Someone's answers, at a glance.
import icons { Icon }
import ../../share/questions { Answer, Subject }

pub view AnswerChips(answers: [Answer], subject: Subject) {
  <ul class="chips">
    for answer in answers {
      <li class="badge"><AnswerIcon answer={answer}/> {answer.said_of(subject)}</li>
    }
  </ul>
}

pub view AnswerIcon(answer: Answer) {
  name = match answer {
    :cats => icons.cat
    :dogs => icons.dog
    :other_pets => icons.rabbit
    :no_pets => icons.paw_print
    :no_smoking => icons.cigarette_off
    :smoking_outside | :smoking_indoors => icons.cigarette
    :rare_guests | :weekly_guests | :daily_guests => icons.users
    :quiet_by_ten | :quiet_by_twelve => icons.moon
    :no_quiet_hours => icons.music
  }

  <Icon name={name}/>
}
