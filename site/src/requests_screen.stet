// The requests for a member's rooms, and the ones that they've sent.
import ../../src/inbox
import ./layout { Shell }
import ./request_cards { ReceivedRequest, SentRequest, StandingBadge }

view RequestsScreen() at "/requests" in Shell {
  live received = await Server.inbox.received()
  live sent = await Server.inbox.sent()

  <title>"Requests"</title>
  <h1>"Requests"</h1>
  if @received.is_empty() and @sent.is_empty() {
    <p class="empty">"When you ask about a room, or someone asks about yours, it will be here."</p>
  }

  if not @received.is_empty() {
    <h2>"For your rooms"</h2>
    <ul class="cards requests">
      for request in @received key "{request.room_id} {request.seeker_id}" {
        <li class="card stack">
          <div class="row">
            <a href="/hosting/{request.room_id}">{request.room_title}</a>
            <StandingBadge standing={request.standing}/>
          </div>
          <ReceivedRequest request={request}/>
        </li>
      }
    </ul>
  }

  if not @sent.is_empty() {
    <h2>"Rooms that you've asked about"</h2>
    <ul class="cards requests">
      for request in @sent {
        <li class="card stack">
          <div class="row">
            <hgroup>
              <h3>
                if request.may_open_room {
                  <a href="/rooms/{request.room_id}">{request.room_title}</a>
                } else {
                  {request.room_title}
                }
              </h3>
              <p>"Hosted by {request.host_name}"</p>
            </hgroup>
            <StandingBadge standing={request.standing}/>
          </div>
          <SentRequest request={request}/>
        </li>
      }
    </ul>
  }
}
