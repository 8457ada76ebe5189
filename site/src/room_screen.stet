// One room, where a seeker compares answers and asks about it.
import avatar { Avatar }
import icons { Icon }
import ../../share/questions { Answer, Question, Subject }
import ../../src/board { ShownRoom }
import ../../src/requests
import ../../src/room_page
import ./layout { Shell }
import ./request_cards { SentRequest, StandingBadge }
import ./room_card { RoomFacts }
import ./room_drawing { RoomDrawing }
import ./room_photos { Gallery }

view RoomScreen(id: Text) at "/rooms/{id}" in Shell {
  live page = await Server.room_page.get(id)
  live room = @page.room

  <title>{@room.details.title}</title>
  <hgroup>
    <h1>{@room.details.title}</h1>
    <RoomFacts details={@room.details}/>
  </hgroup>
  <div class="with-aside">
    <div class="stack">
      if @room.photo_ids.is_empty() {
        <div class="framed"><RoomDrawing id={id} answers={@room.answers}/></div>
      } else {
        <Gallery room_id={id} photo_ids={@room.photo_ids}/>
      }
      <div class="card stack">
        <div class="person">
          <Avatar name={@room.host_name}/> <h2>"Hosted by {@room.host_name}"</h2>
        </div>
        <p class="written">{@room.details.description}</p>
      </div>
      <Comparison theirs={@room.answers} mine={@page.my_answers}/>
    </div>
    <aside class="card stack">
      if @page.refusal is none {
        <AskForm room={@room}/>
      } else if @page.request is some(request) {
        <div class="row"><h2>"Your request"</h2> <StandingBadge standing={request.standing}/></div>
        <SentRequest request={request}/>
      } else {
        <p>{@page.refusal else ""}</p>
      }
    </aside>
  </div>
}

fn labels(answers: [Answer], subject: Subject) -> Text {
  answers.map(answer => Text(answer.said_of(subject))).join(", ")
}

view Comparison(theirs: [Answer], mine: [Answer]) {
  <div class="card stack">
    <h2>"How the home lives"</h2>
    <ul class="comparison">
      for question in Question.all {
        here = theirs.filter(answer => answer.question == question)
        you = mine.filter(answer => answer.question == question)
        <li>
          <small class="muted">{question.title}</small>
          <strong>{labels(here, :home)}</strong>
          if here == you {
            <span class="success">"Same as you"</span>
          } else {
            <span class="muted">"You: {labels(you, :person)}"</span>
          }
        </li>
      }
    </ul>
  </div>
}

view AskForm(room: ShownRoom) {
  <h2>"Ask about this room"</h2>
  <form on.submit={await Server.requests.ask(room.id, form)}>
    <div>
      <label>
        "Your message"
        <textarea
          name="message"
          placeholder="Why it appeals, and when you could visit"
          required
        ></textarea>
      </label>
    </div>
    <button class="primary">"Send request"</button>
  </form>
  <small class="muted">
    <Icon name={icons.lock}/>
    " If {room.host_name} accepts, you'll see the address, and you'll each see the other's number."
  </small>
}
