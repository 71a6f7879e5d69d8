// Each ship's whereabouts, and its orders for the next voyage.
import ../rules/melting { Sawdust }
import ../rules/orders { Order, max_ships }
import ../rules/ship { Plan, Rig, Ship }
import ../rules/town { Town }
import ../session
import ../words { ship_name, tons }
import ./order_button { OrderButton }

const repeat_tip = "Sails as each month ends, if she's home and there's a whole cargo."

pub view Fleet() {
  <section class="panel fleet" aria-label="Your ships">
    for index, ship in session.company.ships key index { <Berth index={index} ship={ship}/> }
    if session.company.ships.size < max_ships {
      <div class="controls shipyard">
        <p class="muted">"Buy a ship"</p>
        for rig in Rig.all {
          <OrderButton
            class="small"
            order={:buy_ship(rig)}
            label="{rig.room.blocks()}-ton {rig.label}"
          />
        }
      </div>
    }
  </section>
}

view Berth(index: Int, ship: Ship) {
  <div class="berth" role="group" aria-label={ship_name(index)}>
    <div class="controls">
      <h3><i>{ship_name(index)}</i></h3>
      <p class="whereabouts muted">{whereabouts(ship)}</p>
      if ship.leg == :docked {
        <OrderButton class="icy small" order={:sail(index)} label="Sail"/>
      }
      if ship.leg == :anchored {
        <OrderButton class="small" order={:recall(index)} label="Sail home"/>
      }
    </div>
    <PlanFields ship={ship} on.plan={session.give(:set_plan(index, value))}/>
    <TradeOffers index={index} ship={ship}/>
  </div>
}

view TradeOffers(index: Int, ship: Ship) {
  // The largest comes first, so that it doesn't slide under the second click of a double click.
  live offers = Rig.all.filter(rig => ship.can_trade_for(rig)).reversed()

  if not @offers.is_empty() {
    <div class="controls offers">
      for rig in @offers {
        order = Order.trade_ship(index, rig)
        <div class="controls">
          <OrderButton class="small" order={order} label="Trade for a {rig.label}"/>
          // A phone shows no tooltip.
          if session.game.refusal(order) is some(refusal) {
            <small class="muted">{refusal.reason}</small>
          }
        </div>
      }
    </div>
  }
}

view PlanFields(ship: Ship, on.plan: Plan) {
  live plan = ship.plan

  <fieldset class="controls" aria-label="Next voyage" disabled={session.game.is_over()}>
    <select
      aria-label="Destination"
      value={@plan.to}
      on.change={on.plan(Plan { ..@plan, to: value })}
    >
      for town in Town.all {
        if town == :boston { continue }
        <option value={town.name}>"{town.label}, {months(town.months_away)}"</option>
      }
    </select>
    <label class="slider">
      <span>{@plan.tons.with_noun("ton", "tons")}</span>
      <input
        type="range"
        aria-label="Cargo"
        min="1"
        max={ship.rig.room.blocks()}
        value={@plan.tons}
        on.input={on.plan(Plan { ..@plan, tons: value })}
      />
    </label>
    <select
      aria-label="Packing"
      value={@plan.sawdust}
      on.change={on.plan(Plan { ..@plan, sawdust: value })}
    >
      for sawdust in Sawdust.all { <option value={sawdust.name}>{packing(sawdust)}</option> }
    </select>
    <label data-tip={repeat_tip}>
      <input
        type="checkbox"
        role="switch"
        data-tip={repeat_tip}
        checked={@plan.repeats}
        on.change={on.plan(Plan { ..@plan, repeats: checked })}
      />
      "Repeat"
    </label>
  </fieldset>
}

table packing(sawdust: Sawdust) -> Str {
  :bare   => "No sawdust"
  :dusted => "A little sawdust"
  :packed => "Packed in sawdust"
  :buried => "Buried in sawdust"
}

fn months(count: Int) -> Text { count.with_noun("month", "months") }

fn whereabouts(ship: Ship) -> Text {
  (town, aboard) = (ship.voyage.to, tons(ship.hold.pounds()))
  match ship.leg {
    :docked => prospects(ship)
    :outbound =>
      "{months(town.months_away - ship.months_from_home)} from {town.label}, with {aboard} aboard."
    :anchored => "At {town.label}, waiting for room to land {aboard}."
    :homebound => "Sailing home, {months(ship.months_from_home)} from Boston."
  }
}

fn prospects(ship: Ship) -> Text {
  if ship.plan.is_too_late(session.date) {
    return "In Boston. She'd land too late to sell anything in {ship.plan.to.label}."
  }

  store = session.company.port(:boston).stack
  trial = session.game.trial_voyage(ship)
  if trial.loaded == 0 { return "In Boston, with no ice to load." }
  if ship.plan.repeats and ship.pounds_to_load() > store.pounds() {
    return "In Boston, waiting for a whole cargo. She could take {tons(trial.loaded)} now."
  }

  "In Boston. Of {tons(trial.loaded)}, about {tons(trial.landed)} would reach {trial.town.label}."
}
