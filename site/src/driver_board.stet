// A driver's screen: their route for today, beside the drums that would fit into it.
import locale
import widgets/tabs
import ../../src/board { Board }
import ../../src/news
import ../../src/plans { Plan }
import ../../src/shifts
import ./day_bar { DayBar, Legend }
import ./layout { Shell }
import ./offers_panel { OffersPanel }
import ./place_form { PlaceForm }
import ./route_panel { RoutePanel }
import ./route_summary { RouteFigures, RouteWarning }
import ./shift_forms { ShiftButton, StartForm }

view DriverBoard() at "/route" in Shell {
  live day = await Server.shifts.today()
  live offered = await Server.board.mine()
  live unread = await Server.news.mine()

  <title>"Today's route"</title>
  <header>
    <hgroup>
      <h1>"Today's route"</h1>
      <p>
        {locale.date(@day.now.date, :month_and_day)}
        if @day.plan is some(plan) {
          " · {plan.shift.hours.label()} · {plan.shift.tank.with_commas()} L tank"
        }
      </p>
    </hgroup>
    if @day.plan is some(plan) { <ShiftButton shift={plan.shift}/> }
  </header>
  for item in @unread {
    <div class="alert warning news" role="status">
      <span class="grow">{item.text}</span>
      <button class="small" on.click={await Server.news.dismiss(item.id)}>"Got it"</button>
    </div>
  }
  if @day.plan is some(plan) {
    <RouteFigures plan={plan}/>
    <div><DayBar plan={plan}/><Legend/></div>
    <RouteWarning plan={plan}/>
    <div class="stack">
      if plan.is_between_places {
        <p class="alert warning" role="status">
          "Where are you? You're between places, so nothing is offered until you say."
        </p>
      }
      <PlaceForm places={@day.places}/>
    </div>
    <Panels key={plan.driver_id} plan={plan} offered={@offered}/>
  } else {
    <StartForm usual={@day.usual}/>
  }
}

type Panel = stops | offers

view Panels(plan: Plan, offered: Board) {
  var chosen = if plan.ahead.is_empty() { Panel.offers } else { Panel.stops }

  <div class="switch">
    <tabs.Tabs
      id="panels"
      aria-label="Show"
      items={Panel.all}
      selected={@chosen}
      on.select={@chosen = value}
    >
      view label(panel) {
        match panel {
          :stops => "Your stops ({plan.ahead.size})"
          :offers => "On your way ({offered.listings.size})"
        }
      }
    </tabs.Tabs>
  </div>
  <tabs.Panel id="panels" class="panels">
    <div class="panel stack" class.chosen={@chosen is :stops}>
      <hgroup><h2>"Your stops"</h2><p>"Each time is when loading or unloading begins."</p></hgroup>
      <RoutePanel plan={plan}/>
    </div>
    <div class="panel stack" class.chosen={@chosen is :offers}>
      <hgroup><h2>"On your way"</h2><p>"The most liters per extra minute come first."</p></hgroup>
      <OffersPanel offered={offered} plan={plan}/>
    </div>
  </tabs.Panel>
}
