// A host's rooms, and the screen for each.
import calls
import icons { Icon }
import router
import widgets/dialog
import ../../src/board { Candidate }
import ../../src/hosting { OwnRoom }
import ../../src/invitations
import ./dealbreaker_panel { DealbreakerPanel }
import ./layout { Shell }
import ./paging { PageButtons, on_page }
import ./room_card { RoomCard, RoomFacts }
import ./room_photos { PhotoEditor }
import ./seeker_summary { SeekerSummary }
import ./undo { save_with_undo }

view HostingScreen() at "/hosting" in Shell {
  live rooms = await Server.hosting.mine()

  <title>"Your rooms"</title>
  <header>
    <h1>"Your rooms"</h1>
    <a class="button primary" href="/hosting/new"><Icon name={icons.plus}/> "List a room"</a>
  </header>
  if @rooms.is_empty() {
    <p class="empty">"Have a room to spare? List it, and see who would fit."</p>
  }
  <ul class="cards">
    for room in @rooms {
      <RoomCard
        id={room.id}
        href="/hosting/{room.id}"
        details={room.details}
        answers={room.lifestyle.answers}
        photo_ids={room.photo_ids}
      >
        if not room.is_listed { <span class="badge">"Off the board"</span> }
      </RoomCard>
    }
  </ul>
}

view OwnRoomScreen(id: Text, edit page: Int = 1) at "/hosting/{id}" in Shell {
  live found = await Server.board.seekers(id)

  <RoomHeader room={@found.room}/>
  <div class="with-aside">
    <DealbreakerPanel
      tally={@found.tally}
      owner={:home}
      on.press={await save_with_undo(:to_room(id, value.tweak), value.news)}
    />
    <div class="stack">
      <PhotoEditor room_id={id} photo_ids={@found.room.photo_ids}/>
      <h2>"Seekers who fit ({@found.seekers.size})"</h2>
      if @found.seekers.is_empty() {
        <p class="empty">"Nobody fits just now. New seekers appear here as they join."</p>
      }
      <ul class="cards">
        for candidate in on_page(@found.seekers, @page) key candidate.seeker.id {
          <CandidateCard candidate={candidate} room={@found.room}/>
        }
      </ul>
      <PageButtons total={@found.seekers.size} page={edit @page}/>
    </div>
  </div>
}

view CandidateCard(candidate: Candidate, room: OwnRoom) {
  live seeker = candidate.seeker

  <li class="card stack">
    <SeekerSummary seeker={@seeker}/>
    <div class="row">
      if candidate.has_asked {
        <a href="/requests">"See their request"</a>
      } else if candidate.is_invited {
        <span class="status success">"Invited"</span>
      } else if room.is_listed {
        <button
          aria-label="Invite {@seeker.name} to ask"
          on.click={await Server.invitations.invite(room.id, @seeker.id)}
        >
          "Invite to ask"
        </button>
      }
    </div>
  </li>
}

view RoomHeader(room: OwnRoom) {
  live decision = calls.deciding_on(room)

  action delete() {
    skip if running

    title = "Delete {room.details.title}?"
    detail = "Its requests go too, even those that you've accepted."
    if await dialog.confirm(title, detail, accept: "Delete the room", is_destructive: true) {
      await Server.hosting.delete(@decision.seen)
      router.replace("/hosting")
    }
  }

  <title>{room.details.title}</title>
  <header>
    <hgroup>
      <h1>{room.details.title}</h1>
      <RoomFacts details={room.details}/>
    </hgroup>
    <a class="button" href="/hosting/{room.id}/edit"><Icon name={icons.pencil}/> "Edit"</a>
    <button on.click={await Server.hosting.set_listed(room.id, not room.is_listed)}>
      if room.is_listed { "Take off the board" } else { "Put back on the board" }
    </button>
    <button class="ghost" on.click={delete()}>"Delete"</button>
  </header>
  if not room.is_listed {
    <p class="alert warning">
      "This room is off the board, so nobody new can find it or ask about it."
    </p>
  }
}
