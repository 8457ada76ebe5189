// A room in a list, for its host or for a seeker.
import ../../share/questions { Answer }
import ../../src/rows { RoomDetails }
import ./answer_chips { AnswerChips }
import ./wording { Price, Starting }

// `children` are badges that say how things stand with the room.
pub view RoomCard(href: Href, details: RoomDetails, answers: [Answer], children: view()) {
  <li class="card room-card">
    <div class="standing">children()</div>
    <div class="body">
      <h3><a href={href}>{details.title}</a></h3>
      <RoomFacts details={details}/>
      <AnswerChips answers={answers}/>
    </div>
  </li>
}

pub view RoomFacts(details: RoomDetails) {
  <p class="facts">
    <span><strong><Price amount={details.rent}/></strong> " a month"</span>
    " · {details.neighborhood} · "
    <span>"Available " <Starting day={details.available_from}/></span>
  </p>
}
