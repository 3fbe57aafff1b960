// The drums that fit a driver's route, best first, and then those that don't.
import calls
import icons { Icon }
import widgets/toasts
import ../../src/board { Board, Listing, Misfit, Quote }
import ../../src/plans { Plan }
import ./drum_text { door_text, drum_label, drum_title }
import ./route_summary { stop_name }

// Nearly every drum fits with an unloading, so past this many, only the offers in sight are drawn.
const always_drawn = 20

pub view OffersPanel(offered: Board, plan: Plan) {
  if plan.is_between_places {
    <p class="empty">"Say where you are, to see which drums fit."</p>
    return
  }
  <p class="muted origin">{origin_text(plan)}</p>
  if offered.listings.is_empty() {
    <p class="empty">
      if offered.misfits.is_empty() {
        "No drums are waiting. New ones show up here as soon as they're posted."
      } else {
        "None of the waiting drums fits your route."
      }
    </p>
  }
  for i, listing in offered.listings if i < always_drawn key listing.quote.pickup.drum_id {
    <OfferCard listing={listing} plan={plan} is_best={i == 0}/>
  }
  if offered.listings.size > always_drawn {
    for listing in offered.listings[always_drawn..]
        key listing.quote.pickup.drum_id row_height 130 {
      <OfferCard listing={listing} plan={plan} is_best={false}/>
    }
  }
  if not offered.misfits.is_empty() { <Misfits misfits={offered.misfits}/> }
}

view OfferCard(listing: Listing, plan: Plan, is_best: Bool) {
  live quote = listing.quote
  live pickup = @quote.pickup
  live wait = listing.visit.begins - listing.visit.arrives

  <article class="card offer" class.best={is_best}>
    <div class="rate">
      <b>{rate_text(@quote)}</b>
      <small>
        if @quote.extra_minutes > 0 { "L / min" } else { "no detour" }
      </small>
    </div>
    <div class="grow">
      <h3>{@pickup.restaurant}</h3>
      <p class="deal">"{@pickup.liters.with_commas()} L for {detour_text(@quote.extra_minutes)}"</p>
    </div>
    <button
      class.primary={is_best}
      aria-label="Take {drum_label(@pickup)}"
      on.click={
        restaurant = @pickup.restaurant
        // allow(unchecked-edit): offers change as the driver watches, and the server checks this one.
        await Server.board.take_drum(calls.Seen.of(@quote))
        toasts.show("{restaurant} is on your route.", kind: :success)
      }
    >
      "Take"
    </button>
    <div class="terms muted">
      <p>{door_text(@pickup)}</p>
      <p class="slot">
        "{place_text(plan, @quote)}, at {plan.clock.text_at(listing.visit.begins)} · back by {plan.clock.text_at(listing.back_at)}"
      </p>
      if listing.unloads_at is some(minute) {
        <p class="unloads">
          <Icon name={icons.warehouse}/>
          "Unload at the depot {if @quote.unloading is :before_drum { "before" } else { "after" }} it, at {plan.clock.text_at(minute)}"
        </p>
      }
      if @wait > 0 {
        <span class="badge warning">"{@wait} min wait for the door"</span>
      }
    </div>
  </article>
}

view Misfits(misfits: [Misfit]) {
  <details>
    <summary>{misfits.size.with_noun("drum doesn't fit", "drums don't fit")}</summary>
    <ul class="list">
      for misfit in misfits key misfit.pickup.drum_id {
        pickup = misfit.pickup
        <li>
          <div>
            {drum_title(pickup)}
            <small>"{pickup.district}, {pickup.door.label()}. {misfit.reason}"</small>
          </div>
        </li>
      }
    </ul>
  </details>
}

fn origin_text(plan: Plan) -> Text {
  from = "Planned from {plan.planned_from}"
  next = plan.ahead.first() else return "{from}."
  match (plan.progress, next.task) {
    (:set_off(_), _) => "{from}, which you've left for {stop_name(next)}."
    (:arrived(_), :collect(pickup, _)) => "{from}, once you've loaded at {pickup.restaurant}."
    (:arrived(_), :unload(_, _)) => "{from}, once you've unloaded."
    else => "{from}."
  }
}

fn rate_text(quote: Quote) -> Text {
  if quote.extra_minutes <= 0 { return "Free" }
  (F64(quote.pickup.liters) / F64(quote.extra_minutes)).to_fixed(1)
}

pub fn detour_text(minutes: Int) -> Text {
  if minutes < 0 { "−{-minutes} min" } else { "+{minutes} min" }
}

fn place_text(plan: Plan, quote: Quote) -> Text {
  previous = plan.ahead.get(quote.position - 1)
    else return if quote.unloading is :before_drum { "Second stop" } else { "Next stop" }
  "After {stop_name(previous)}"
}
