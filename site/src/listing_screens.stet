// The forms in which a host describes a room.
import calls { Edit }
import drafts
import editing { Draft }
import icons { Icon }
import router
import ../../share/fields { needs_address_choice }
import ../../src/hosting { Listing }
import ../../src/inbox { Received }
import ../../src/new_address { AddressChoice }
import ../../src/rows { RoomDetails }
import ./layout { Field, Shell }
import ./lifestyle_fields { LifestyleFields }
import ./limit_fields { LimitFields }
import ./new_address_dialog { NewAddressDialog }

view NewRoomScreen() at "/hosting/new" in Shell {
  var draft = Draft<Listing>.blank()

  <title>"List a room"</title>
  <h1>"List a room"</h1>

  // A form that edits needs a key to say which record it's for. This has none yet, so any will do.
  <form
    class="long-form"
    edits={edit @draft}
    key={1}
    on.submit={
      id = await Server.hosting.add(form)
      form.reset()
      router.push("/hosting/{id}")
    }
  >
    <drafts.Autosave name="listing"/>
    <ListingFields listing={edit @draft}/>
    <footer><button class="primary">"List this room"</button></footer>
  </form>
}

view EditRoomScreen(id: Text) at "/hosting/{id}/edit" in Shell {
  live saved = await Server.hosting.listing(id)
  var draft = Draft.of(@saved)

  // Whom the host is being asked about. This isn't live, or a name could slip in as they press.
  var named: List<Received> = []
  var is_repeat = false

  // `form` stands for the last two parameters. `change` is read from the draft, and `shows_address`
  // from the button of that name in NewAddressDialog, so it's none when plain Save is pressed.
  fn save(named_ids: List<Text>, change: Edit<Listing>, shows_address: Bool?) {
    choice = shows_address.map(shows => AddressChoice { named_ids, shows_address: shows })
    _ = await Server.hosting.update(id, change, choice) catch refusal {
      if refusal.code != needs_address_choice { fail refusal }
      received = await Server.inbox.received()
      @named = received.filter(it => {
        it.room_id == id and it.standing is :accepted and it.is_seeker_available
      })

      @is_repeat = choice is not none
      if not @named.is_empty() { return }

      // They've all just withdrawn, so there's nobody to ask about.
      await Server.hosting.update(id, change)
    }

    router.push("/hosting/{id}")
  }

  <title>"Edit your room"</title>
  <h1>"Edit your room"</h1>
  <form
    class="long-form"
    edits={edit @draft}
    key={id}
    on.submit={
      named_ids = @named.map(it => it.seeker_id)
      @named = []  // Reading the form may stop with a message, which the dialog would cover.
      await save(named_ids, form)
    }
  >
    <drafts.Autosave name="listing"/>
    <ListingFields listing={edit @draft}/>
    <footer>
      <button
        type="button"
        on.click={
          form.reset()
          router.push("/hosting/{id}")
        }
      >
        "Cancel"
      </button>
      <button class="primary">"Save"</button>
    </footer>
    if not @named.is_empty() {
      <NewAddressDialog
        address={@draft.address.text()}
        named={@named}
        is_repeat={@is_repeat}
        on.close={@named = []}
      />
    }
  </form>
}

view ListingFields(edit listing: Draft<Listing>) {
  <DetailFields details={edit @listing.details}/>
  <LimitFields limits={edit @listing.limits} owner={:home}/>
  <div class="card stack">
    <hgroup>
      <h2>"How the home lives"</h2>
      <p>
        "Answer for everyone who lives there, and mark any answers that would rule someone out."
      </p>
    </hgroup>
    <LifestyleFields lifestyle={edit @listing.lifestyle} subject={:home}/>
  </div>
  <div class="card stack">
    <hgroup>
      <h2><Icon name={icons.lock}/> " Kept private"</h2>
      <p>"A seeker sees these only once you've accepted their request."</p>
    </hgroup>
    <div class="columns">
      <Field label="Address" autocomplete="street-address" value={edit @listing.address} required/>
      <Field label="Phone" type="tel" autocomplete="tel" value={edit @listing.phone} required/>
    </div>
  </div>
}

view DetailFields(edit details: Draft<RoomDetails>) {
  <div class="card stack">
    <hgroup>
      <h2>"The room"</h2>
      <p>"Every seeker who fits can read this, along with your name and your answers."</p>
    </hgroup>
    <Field
      label="Title"
      placeholder="Sunny attic with a desk"
      value={edit @details.title}
      required
    />
    <div class="columns">
      <Field label="Neighborhood" value={edit @details.neighborhood} required/>
      <Field label="Monthly rent" inputmode="numeric" value={edit @details.rent} required/>
      <Field label="Available from" type="date" value={edit @details.available_from} required/>
    </div>
    <div>
      <label>
        "Description"
        <textarea
          placeholder="The room, the home, who lives there, and what the rent includes"
          value={edit @details.description}
          required
        ></textarea>
      </label>
    </div>
  </div>
}
