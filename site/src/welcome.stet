// What a visitor sees in place of any screen that needs an account.
import icons { Icon }
import ./layout { Brand }
import ./room_drawing { RoomDrawing }
import ./sign_in { SignInForm }

pub view Welcome() {
  <main class="welcome">
    <div class="stack">
      <Brand/>
      <h1>"Find a home that you can both live with."</h1>
      <p class="muted">
        "Pets, smoking, guests and quiet hours. Settle them before the first visit."
      </p>
    </div>
    <div class="form"><SignInForm/></div>
    <div class="stack">
      <div class="framed"><RoomDrawing id="welcome!" answers={[:cats, :dogs]}/></div>
      <ul>
        <li>
          <Icon name={icons.arrow_left_right}/>
          "See only the pairings that work in both directions."
        </li>
        <li><Icon name={icons.scale}/> "Learn which dealbreaker costs you the most matches."</li>
        <li>
          <Icon name={icons.lock}/> "Addresses and numbers stay hidden until the host accepts."
        </li>
      </ul>
    </div>
  </main>
}
