// What's said before a night, during a pause, and afterward.
import widgets/dialog { Dialog }
import widgets/shortcuts
import ./bests { Standing }
import ./controls
import ./rules/books { Takings, apology, order_bonus, order_size, stick_price }
import ./rules/night { Outcome }
import ./rules/rush { longest_line_to_rush, rush_seconds }
import ./rules/stall { stock }
import ./session
import ./status { Status, naira }
import ./town/venues { Occasion }

fn best_so_far(best: Int) -> Text { "Your best in this city is {naira(best)}." }

pub view Welcome() {
  <section class="notice panel">
    <h1>"Follow the Suya Smoke"</h1>
    <p>
      "Thirty thousand people are out tonight, and whoever smells your grill joins the line. "
      "Bend it to steer the smoke, follow it to the lagoon, and sell out by dawn."
    </p>
    if session.standing.best is some(best) { <p class="best">{best_so_far(best)}</p> }
    <div class="row">
      <button class="primary" on.click={session.light_the_coals()}>"Light the coals"</button>
      <button on.click={session.close_welcome()}>"Watch Musa, the apprentice"</button>
    </div>
  </section>
}

pub view Help() {
  <Dialog aria-label="How to play" on.close={session.pause(false)}>
    <h2>"How to play"</h2>
    <ul>
      <li><b>"Tap"</b> " to turn a row of skewers, which makes smoke."</li>
      <li><b>"Swipe"</b> " to fan it from the grill. A longer swipe blows harder."</li>
      <li>
        <b>"Drag the green lantern"</b>
        " to bend the line. Smoke can't cross it, so a curve funnels smoke round a corner. The line then grows toward where you let go."
      </li>
      <li>
        "Each sale rolls your cart one step up the line, and you have {stock.with_commas()} sticks to reach the beach in the east. A long line is served faster."
      </li>
      <li><b>"Hold the line"</b> " to keep your wall standing. People wait about a minute."</li>
      <li>
        "You earn {naira(stick_price)} a stick, and {naira(order_bonus)} for each " <b>"order"</b>
        " of {order_size} that's served to its crowd in time. Each person who gives up waiting costs you {naira(apology)}."
      </li>
      <li>
        <b>"Rush"</b>
        " an order once a night, when enough of its people are in line to fill it and the line is {longest_line_to_rush.with_commas()} or fewer. Press its button or its number, and everyone is served in turn at top speed until it's filled, for up to {rush_seconds} seconds. Holding the line ends it."
      </li>
    </ul>
    <details><summary>"Keys"</summary><shortcuts.Sheet commands={controls.keys}/></details>
    <footer>
      <button on.click={session.next_city()}>"Next city"</button>
      <button on.click={session.light_the_coals()}>"Start over"</button>
      <button class="primary" autofocus on.click={session.pause(false)}>"Back to the grill"</button>
    </footer>
  </Dialog>
}

table headline(outcome: Outcome) -> Str {
  :crossed        => "Suya don finish!"
  :sold_out_short => "Sold out too soon"
  :dawn           => "Day don break"
}

fn verdict(outcome: Outcome, status: Status) -> Text {
  match outcome {
    :crossed => "Across the whole town, and sold out by {status.clock}."
    :sold_out_short => "The meat ran out {status.meters_to_go} m from the beach."
    :dawn => "The sun is up, with {status.meat.with_noun("stick", "sticks")} unsold."
  }
}

fn reckoning(takings: Takings) -> List<(Text, Text)> {
  [
    ("Sticks", naira(takings.sticks)),
    ("Orders", naira(takings.orders)),
    ("Paid out", naira(takings.paid_out)),
    ("Total", naira(takings.total())),
  ]
}

fn about_the_best(status: Status, standing: Standing) -> List<Text> {
  // However the night ended, a best that isn't saved is never shown without a warning.
  claim if standing.best is not none and standing.is_unsaved {
    result.has("This browser couldn't save it.")
  }

  var remarks = List<Text>()
  if status.outcome == :crossed and status.had_help {
    remarks.push("Musa helped win this night, so it doesn't count toward your best.")
  }

  if standing.is_new { remarks.push("A new best!") }
  if standing.best is some(best) {
    remarks.push(best_so_far(best))
    if standing.is_unsaved { remarks.push("This browser couldn't save it.") }
  }

  remarks
}

// This isn't a dialog, so that the night's handwriting can be seen behind it.
pub view Ending(outcome: Outcome, status: Status) {
  <section class="notice ending panel" role="status">
    <hgroup>
      <h1>{headline(outcome)}</h1>
      <p>"{verdict(outcome, status)} Crowds fed: {status.fed.size} of {Occasion.all.size}."</p>
    </hgroup>
    <dl class="reckoning">
      for (name, amount) in reckoning(status.takings) key name {
        <div><dt>{name}</dt><dd>{amount}</dd></div>
      }
    </dl>
    remarks = about_the_best(status, session.standing)
    if not remarks.is_empty() { <p class="best">{remarks.join(" ")}</p> }
    <div class="row">
      <button on.click={session.light_the_coals()}>"Play this city"</button>
      <button class="primary" on.click={session.next_city()}>"Next city"</button>
    </div>
  </section>
}
