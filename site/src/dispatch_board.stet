// The dispatcher's first screen: every route, and the drums that nobody has taken.
import locale
import ../../share/clock { clock_text }
import ../../src/depot
import ../../src/dispatch { Overview }
import ../../src/districts
import ./day_bar { Legend }
import ./layout { Shell }
import ./route_card { RouteCard }
import ./waiting_table { WaitingTable }

view DispatchBoard() at "/dispatch" in Shell {
  live overview = await Server.dispatch.overview()
  live places = await Server.districts.list()
  live settings = await Server.depot.settings()
  live now = @overview.now

  <title>"Today"</title>
  <hgroup>
    <h1>"Today"</h1>
    <p>
      "{locale.date(@now.date, :month_and_day)} · {clock_text(@now.minute)} at the depot ({@settings.zone})"
    </p>
  </hgroup>
  if @places.is_empty() { <FirstSteps/> }
  <Totals overview={@overview}/>
  <section>
    <header><h2>"Routes"</h2><Legend/></header>
    if @overview.plans.is_empty() { <p class="empty">"No driver is out."</p> }
    <div class="routes">
      for plan in @overview.plans { <RouteCard plan={plan}/> }
    </div>
  </section>
  <section>
    <h2>"Waiting for a driver"</h2>
    <WaitingTable drums={@overview.waiting}/>
  </section>
}

view FirstSteps() {
  <div class="card stack">
    <h2>"To open the board"</h2>
    <ol>
      <li><a href="/travel">"Set the depot's time zone, and add your districts."</a></li>
      <li><a href="/people">"Invite your restaurants and drivers."</a></li>
    </ol>
  </div>
}

view Totals(overview: Overview) {
  live ahead = overview.plans
    .flat_map(plan => plan.ahead)
    .filter_map(stop => if stop.task is :collect(pickup, _) { some(pickup.liters) } else { none })

  <dl class="stats">
    <div>
      <dt>"Waiting"</dt>
      <dd>"{overview.waiting.sum(drum => drum.pickup.liters).with_commas()} L"</dd>
      <dd>{overview.waiting.size.with_noun("drum", "drums")}</dd>
    </div>
    <div>
      <dt>"On routes"</dt>
      <dd>"{@ahead.sum().with_commas()} L"</dd>
      <dd>{@ahead.size.with_noun("drum", "drums")}</dd>
    </div>
    <div>
      <dt>"Collected"</dt>
      <dd>"{overview.liters_collected.with_commas()} L"</dd>
      <dd>"so far today"</dd>
    </div>
  </dl>
}
