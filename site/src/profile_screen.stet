// Where a seeker describes themselves.
import drafts
import editing { Draft }
import icons { Icon }
import router
import ../../src/profile
import ./layout { Field, Shell }
import ./lifestyle_fields { LifestyleFields }
import ./limit_fields { LimitFields }

view ProfileScreen() at "/profile" in Shell {
  live saved = await Server.profile.mine()
  var draft = Draft.of(@saved)

  <title>"Your profile"</title>
  <hgroup>
    <h1>"Your profile"</h1>
    <p>"Hosts whose rooms fit you see your name, your answers and what you write here."</p>
  </hgroup>

  // A form that edits needs a key to say which record it's for. There's just one, so any will do.
  <form
    class="long-form"
    edits={edit @draft}
    key={1}
    on.submit={
      await Server.profile.save(form)
      router.push("/")
    }
  >
    <drafts.Autosave name="profile"/>
    <div class="card stack">
      <hgroup>
        <h2>"How you live"</h2>
        <p>"Answer each question, and mark any answers that would rule a home out."</p>
      </hgroup>
      <LifestyleFields lifestyle={edit @draft.lifestyle} subject={:person}/>
    </div>
    <div class="card stack">
      <h2>"Introduce yourself"</h2>
      <div>
        <label>
          "About you"
          <textarea
            placeholder="What you do, what you're like to live with, and what you're hoping for"
            value={edit @draft.introduction.about}
            required
          ></textarea>
        </label>
      </div>
      <div class="columns">
        <Field
          label="Monthly budget"
          inputmode="numeric"
          value={edit @draft.introduction.budget}
          required
        />
        <Field label="Moving from" type="date" value={edit @draft.introduction.move_in} required/>
      </div>
      <label>
        <input type="checkbox" role="switch" checked={edit @draft.is_listed}/>
        "Let hosts find me before I've asked"
      </label>
    </div>
    <LimitFields limits={edit @draft.limits} owner={:person}/>
    <div class="card stack">
      <hgroup>
        <h2><Icon name={icons.lock}/> " Kept private"</h2>
        <p>"A host sees your number only once they've accepted your request."</p>
      </hgroup>
      <Field label="Phone" type="tel" autocomplete="tel" value={edit @draft.phone} required/>
    </div>
    <footer><button class="primary">"Save and see rooms"</button></footer>
  </form>
}
