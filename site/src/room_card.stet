// A room in a list, for its host or for a seeker.
import ../../share/questions { Answer }
import ../../src/rows { RoomDetails }
import ./answer_chips { AnswerChips }
import ./room_drawing { RoomDrawing }
import ./room_photos { Photo }
import ./wording { Price, Starting }

// `children` are badges that say how things stand with the room. `buttons` go at the card's foot.
pub view RoomCard(
  id: Str,
  href: Href,
  details: RoomDetails,
  answers: [Answer],
  photo_ids: [Text],
  children: view(),
  buttons: view(),
) {
  <li class="card room-card">
    if photo_ids.first() is some(cover) {
      <Photo room_id={id} id={cover} alt=""/>
    } else {
      <RoomDrawing id={id} answers={answers}/>
    }
    <div class="standing">children()</div>
    <div class="body">
      <h3><a href={href}>{details.title}</a></h3>
      <RoomFacts details={details}/>
      <AnswerChips answers={answers} subject={:home}/>
    </div>
    <div class="buttons">buttons()</div>
  </li>
}

pub view RoomFacts(details: RoomDetails) {
  <p class="facts">
    <span><strong><Price amount={details.rent}/></strong> " a month"</span>
    <span>{details.neighborhood}</span>
    <span>"Available " <Starting day={details.available_from}/></span>
  </p>
}
