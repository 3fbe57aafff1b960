// What a visitor sees: what the board is for, and the way in.
import icons { Icon }
import ./sign_in { SignInForm }

pub view Welcome() {
  <main class="welcome">
    <div class="pitch">
      <h1><Icon name={icons.droplets}/>"Oil on Your Way"</h1>
      <p class="tagline">"Used cooking oil, picked up by the truck that was passing anyway."</p>
      <ul>
        <li>
          <Icon name={icons.cylinder}/>
          <p><b>"Restaurants"</b> " post a full drum, and say when the back door is open."</p>
        </li>
        <li>
          <Icon name={icons.truck}/>
          <p>
            <b>"Drivers"</b>
            " see which drums fit today's route, and what each one costs in minutes."
          </p>
        </li>
        <li>
          <Icon name={icons.map}/>
          <p><b>"Dispatchers"</b> " keep the travel times, and watch the whole day."</p>
        </li>
      </ul>
      <p class="muted">"To join, ask the dispatcher for an invitation."</p>
    </div>
    <SignInForm/>
  </main>
}
