// A request, as its seeker and its host each see it.
import calls { Seen }
import icons { Icon }
import widgets/dialog
import widgets/relative_time { RelativeTime }
import ../../share/fields { number_to_dial }
import ../../share/questions { Subject }
import ../../src/inbox { Received, Sent, Standing }
import ../../src/matching { Dealbreaker }
import ../../src/requests
import ./dealbreaker_wording { reasons }
import ./seeker_summary { SeekerSummary }

pub view SentRequest(request: Sent) {
  action withdraw() {
    skip if running

    // allow(unchecked-edit): with `deciding_on`, each edit by the host would stop this.
    seen = Seen.of(request)
    detail =
      "You can ask again while the room is on the board and fits you, unless the host declines."
    if await dialog.confirm("Withdraw your request?", detail, accept: "Yes, withdraw") {
      await Server.requests.withdraw(seen)
    }
  }

  if not request.is_host_available { <Unavailable/> }
  if request.phone is some(phone) { <Revealed address={request.address} phone={phone}/> }
  <Message text={request.message} asked_at={request.asked_at}/>
  if request.standing is :ruled_out(clashes) {
    <RuledOut clashes={clashes} owner={:person} other_name={request.host_name}/>
  }
  if request.standing is not (:declined | :withdrawn) {
    <div class="row">
      <button aria-label="Withdraw from {request.room_title}" on.click={withdraw()}>
        "Withdraw"
      </button>
    </div>
  }
}

pub view ReceivedRequest(request: Received) {
  live decision = calls.deciding_on(request)
  live name = request.seeker_name

  action accept() {
    skip if running

    detail =
      "They'll see the address of {request.room_title} and your number, and you'll see theirs."
    if await dialog.confirm("Accept {@name}?", detail, accept: "Accept and share") {
      await Server.requests.accept(@decision.seen)
    }
  }

  action decline() {
    skip if running

    // allow(unchecked-edit): with `deciding_on`, each move or edit by the seeker would stop this.
    seen = Seen.of(request)
    detail = "They won't be able to ask about this room again."
    if await dialog.confirm(
      "Decline {@name}?",
      detail,
      accept: "Yes, decline",
      is_destructive: true,
    ) {
      await Server.requests.decline(seen)
    }
  }

  if request.seeker is some(seeker) { <SeekerSummary seeker={seeker}/> } else { <h3>{@name}</h3> }
  if not request.is_seeker_available { <Unavailable/> }
  if request.phone is some(phone) { <Revealed phone={phone}/> }
  <Message text={request.message} asked_at={request.asked_at}/>
  if request.standing is :ruled_out(clashes) {
    <RuledOut clashes={clashes} owner={:home} other_name={@name}/>
  }
  if request.standing is not :declined {
    <div class="row">
      if request.standing is :waiting {
        <button class="primary" aria-label="Accept {@name}" on.click={accept()}>"Accept"</button>
      }
      <button aria-label="Decline {@name}" on.click={decline()}>
        if request.standing is :accepted { "Decline after all" } else { "Decline" }
      </button>
    </div>
  }
}

pub view StandingBadge(standing: Standing) {
  match standing {
    :waiting => <span class="badge end warning">"Waiting"</span>
    :ruled_out(_) => <span class="badge end danger">"Ruled out"</span>
    :accepted => <span class="badge end success">"Accepted"</span>
    :declined => <span class="badge end">"Declined"</span>
    :withdrawn => <span class="badge end">"Withdrawn"</span>
  }
}

view Unavailable() {
  <p class="alert warning">"This member isn't available just now"</p>
}

view Revealed(phone: Str, address: Text? = none) {
  <address class="revealed">
    if address is some(place) { <p><Icon name={icons.map_pin}/> {place}</p> }
    <p>
      <Icon name={icons.phone}/>
      if number_to_dial(phone) is some(dialed) {
        <a href="tel:{dialed}">{phone}</a>
      } else {
        {phone}
      }
    </p>
  </address>
}

view Message(text: Str, asked_at: Moment) {
  <blockquote class="written">
    <p>{text}</p>
    <small class="muted">"Asked " <RelativeTime at={asked_at} is_past={true}/></small>
  </blockquote>
}

// `clashes` are the reader's own dealbreakers.
view RuledOut(clashes: [Dealbreaker], owner: Subject, other_name: Str) {
  <p class="alert warning">
    if clashes.is_empty() {
      "This can't be accepted, since one of {other_name}'s dealbreakers now rules it out."
    } else {
      "{reasons(clashes, owner, other_name).join(" ")} So this can't be accepted."
    }
  </p>
}
