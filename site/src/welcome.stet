// What a visitor sees.
import icons { Icon }
import ./sign_in { SignInForm }
import ./track_screen { CodeForm }

pub view Welcome() {
  <main class="welcome">
    <div class="stack">
      <Icon name={icons.warehouse} class="emblem"/>
      <h1>"The Border Holding Shed"</h1>
      <p>
        "One register for both sides of the border. See what your goods are waiting for, and pay storage only for the days when the delay was yours."
      </p>
      <ul class="stack">
        <li><span class="swatch day-free"></span>"Nothing is owed for the free period."</li>
        <li>
          <span class="swatch day-office"></span>
          "A day spent waiting on an office is never charged."
        </li>
        <li>
          <span class="swatch day-trader"></span>
          "No day is counted twice, however many holds there are."
        </li>
      </ul>
    </div>
    <div class="stack"><SignInForm/> <CodeForm/></div>
  </main>
}
