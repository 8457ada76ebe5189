// Asks a host whether the seekers whom they've accepted may see a new address.
import widgets/dialog
import ../../src/inbox { Received }

// Draw this inside the listing's form. A choice submits that, with the field `shows_address`.
pub view NewAddressDialog(address: Str, named: [Received], is_repeat: Bool, on.close) {
  <dialog.AlertDialog class="new-address" aria-labelledby="new-address-title" on.close={on.close()}>
    <div class="stack">
      <h2 id="new-address-title" tabindex="-1" autofocus>"Who may see the new address?"</h2>
      if is_repeat {
        <p class="alert warning">
          "Someone who wasn't on your list now stands accepted, so please choose again."
        </p>
      }
      <p>
        "Nothing is saved yet. You're changing the address to "
        <strong>{address}</strong>
        ", and you've accepted:"
      </p>
      <ul>
        for request in named key request.seeker_id { <li>{request.seeker_name}</li> }
      </ul>
      <div class="choice">
        <button name="shows_address" value="true">"Show them the new address"</button>
        <small class="muted">
          "Saves your changes. They stay accepted, and see the new address at once."
        </small>
      </div>
      <div class="choice">
        <button class="danger" name="shows_address" value="false">"End their acceptances"</button>
        <small class="muted">
          "Saves your changes, and declines each of them by mail. They won't see your address or "
          "number, and can't ask about this room again."
        </small>
      </div>
      <div class="choice">
        <button type="button" on.click={on.close()}>"Go back to the form"</button>
        <small class="muted">"Saves nothing, and keeps what you typed."</small>
      </div>
    </div>
  </dialog.AlertDialog>
}
