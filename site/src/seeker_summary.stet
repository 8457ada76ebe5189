// What a host sees of a seeker.
import avatar { Avatar }
import ../../src/board { ShownSeeker }
import ./answer_chips { AnswerChips }
import ./wording { Price, Starting }

pub view SeekerSummary(seeker: ShownSeeker) {
  <div class="person">
    <Avatar name={seeker.name}/>
    <div>
      <h3>{seeker.name}</h3>
      <p class="facts">
        <span>"Up to " <strong><Price amount={seeker.introduction.budget}/></strong></span>
        <span>"Can move " <Starting day={seeker.introduction.move_in}/></span>
      </p>
    </div>
  </div>
  <p class="written">{seeker.introduction.about}</p>
  <AnswerChips answers={seeker.answers} subject={:person}/>
}
