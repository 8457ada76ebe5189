// The first screen, which has the rooms that fit a seeker.
import icons { Icon }
import text_search
import ../../src/board { ShownRoom }
import ../../src/hiding
import ./answer_chips { AnswerChips }
import ./dealbreaker_panel { DealbreakerPanel }
import ./layout { Shell }
import ./paging { PageButtons, on_page }
import ./room_card { RoomCard }
import ./room_drawing { RoomDrawing }
import ./undo { save_with_undo }

table Order | label: Str {
  newest    | "Newest first"
  cheapest  | "Cheapest first"
  soonest   | "Soonest first"
}

view BoardScreen(
  edit search: Text = "",
  edit order: Order = :newest,
  edit page: Int = 1,
) at "/" in Shell {
  live found = await Server.board.rooms()

  <title>"Find a room"</title>
  if @found is some(found) {
    <header>
      <div class="stack heading">
        <h1>{found.rooms.size.with_noun("room fits you", "rooms fit you")}</h1>
        <div class="row">
          <span class="muted">"Your answers"</span> <AnswerChips
            answers={found.my_answers}
            subject={:person}
          />
        </div>
      </div>
      <a class="button" href="/profile"><Icon name={icons.pencil}/> "Edit your profile"</a>
    </header>
    <div class="with-aside">
      <DealbreakerPanel
        tally={found.tally}
        owner={:person}
        on.press={await save_with_undo(:to_profile(value.tweak), value.news)}
      />
      <div class="stack">
        if found.hidden_count > 0 {
          <div class="row">
            <span class="muted">
              {found.hidden_count.with_noun("more is hidden", "more are hidden")}
            </span>
            <button class="small" on.click={await Server.hiding.unhide_all()}>
              "Show them again"
            </button>
          </div>
        }
        if found.rooms.is_empty() and found.hidden_count > 0 {
          <p class="empty">"You've hidden every room that fits"</p>
        } else if found.rooms.is_empty() {
          <p class="empty">"Nothing fits just now. New rooms appear here as they're listed."</p>
        } else {
          <div class="toolbar" on.input={@page = 1}>
            <input
              type="search"
              aria-label="Search"
              placeholder="Neighborhood or keyword"
              value={edit @search}
            />
            <select aria-label="Order" value={edit @order}>
              for choice in Order.all { <option value={choice.name}>{choice.label}</option> }
            </select>
          </div>
          <RoomPages rooms={arranged(found.rooms, @search, @order)} page={edit @page}/>
        }
      </div>
    </div>
  } else {
    <FirstSteps/>
  }
}

fn arranged(newest_first: [ShownRoom], search: Str, order: Order) -> List<ShownRoom> {
  kept = newest_first.filter(room => {
    text = "{room.details.title} {room.details.neighborhood} {room.details.description}"
    search.split(' ').list().all(word => text_search.contains(text, word))
  })

  match order {
    :newest => kept
    :cheapest => kept.sorted_by(room => room.details.rent)
    :soonest => kept.sorted_by(room => room.details.available_from)
  }
}

view RoomPages(rooms: List<ShownRoom>, edit page: Int) {
  if rooms.is_empty() {
    <p class="empty">"None of the rooms that fit you mention that."</p>
  }
  <ul class="cards">
    for room in on_page(rooms, @page) {
      <RoomCard
        id={room.id}
        href="/rooms/{room.id}"
        details={room.details}
        answers={room.answers}
        photo_ids={room.photo_ids}
      >
        match room.my_request {
          some(:waiting) => <span class="badge warning">"You've asked"</span>
          some(:accepted) => <span class="badge success">"Accepted"</span>
          some(:declined) => <span class="badge">"Declined"</span>
          none if room.is_invited => <span class="badge primary">
            "{room.host_name} invited you"
          </span>
          some(:withdrawn) | none => {}
        }
        view buttons() {
          <button
            class="small"
            aria-label="Not for me: {room.details.title}"
            on.click={await save_with_undo(:hide(room.id), "“{room.details.title}” is hidden.")}
          >
            <Icon name={icons.eye_off}/>
            "Not for me"
          </button>
        }
      </RoomCard>
    }
  </ul>
  <PageButtons total={rooms.size} page={edit @page}/>
}

view FirstSteps() {
  <hgroup>
    <h1>"What brings you here?"</h1>
    <p>"Either way it starts with four questions, and you can do both."</p>
  </hgroup>
  <div class="columns first-steps">
    <div class="card stack">
      <div class="framed"><RoomDrawing id="seeker" answers={[:cats]}/></div>
      <h2>"I need a room"</h2>
      <p>
        "Say how you live and what you couldn't live with. You'll see only the homes that work both ways."
      </p>
      <a class="button primary" href="/profile">"Describe yourself"</a>
    </div>
    <div class="card stack">
      <div class="framed"><RoomDrawing id="hosting" answers={[:dogs]}/></div>
      <h2>"I have a room"</h2>
      <p>
        "Only people who fit can ask about it, and your address stays hidden until you accept one."
      </p>
      <a class="button" href="/hosting">"Go to your rooms"</a>
    </div>
  </div>
}
