// The month's news and the clerk's advice, put into words.
import ../rules/advice { Advice, advice_for }
import ../rules/headlines { Headline, headlines }
import ../rules/titles { kings_fortune }
import ../session
import ../words { dollars, listed, ship_name, tons }

pub view Bulletin() {
  <div class="bulletin">
    <p class="news" role="status">
      if session.has_lost_save {
        <span class="urgent">"Your saved game couldn't be read, so this is a new one. "</span>
      } else if session.date.month == 0 {
        <span>
          "You have ten years to make {dollars(kings_fortune)}, by selling ice to hot towns that have never wanted it. "
        </span>
      }
      if session.game.news.is_empty() { <span>"No news this month."</span> }
      for i, headline in headlines(session.game.news) key i {
        <span class.urgent={headline.news.is_urgent()}>{wording(headline)}</span>
        " "
      }
    </p>
    <p class="advice"><b>"Your clerk: "</b><span>{counsel(advice_for(session.game))}</span></p>
  </div>
}

fn wording(headline: Headline) -> Text {
  towns = listed(headline.towns.map(town => Text(town.label)))
  are_several = headline.towns.size > 1
  have = if are_several { "have" } else { "has" }
  match headline.news {
    :winter(:hard) => "A hard winter. The pond is frozen two feet thick."
    :winter(:fair) => "The pond has frozen, and its ice is free to whoever cuts it."
    :winter(:mild) =>
      "A mild winter! There's hardly any ice to cut, and prices are up by half all year."
    :mild_winter_ahead => "The almanac foretells a mild winter."
    :last_month_to_cut => "This is the last month to cut ice."
    :landed(ship, landing) => "{ship_name(ship)} reached {landing.town.label} with {tons(landing.landed)} of her {tons(landing.loaded)}."
    :awaits_orders(ship) => "{ship_name(ship)} is home, and awaits orders."
    :unpaid(ship) => "{ship_name(ship)} couldn't sail, for want of money."
    :first_customers(_) => "{towns} {have} got a taste for ice."
    :ran_out(_) => "{towns} {have} run out of ice."
    :habit_at_risk(_) if are_several => "{towns} will lose the habit unless ice reaches them this summer. Ships must be on their way this month."
    :habit_at_risk(_) => "{towns} will lose the habit unless ice reaches it this summer. A ship must be on its way this month."
    :stall_closed(_) if are_several =>
      "{towns} will lose the habit unless their stalls open this summer."
    :stall_closed(_) => "{towns} will lose the habit unless its stall opens this summer."
    :boston_needs_ice =>
      "Boston will have no ice by June, and may lose the habit. Cut ice now, and keep some."
    :habit_broken(_) => "After a summer without ice, {towns} {have} lost the habit."
    :agent_quit(_) if are_several => "Your agents in {towns} have quit, for want of wages."
    :agent_quit(_) => "Your agent in {towns} has quit, for want of wages."
  }
}

fn counsel(advice: Advice) -> Text {
  match advice {
    :send_ship(ship, to) => "Send {ship_name(ship)} to {to.label} now, with a cargo that will last the voyage, or the habit will be lost."
    :open_stall(town) => "Open the stall in {town.label}, or the habit will be lost."
    :cut_for_boston => "Cut ice now, and keep enough in Boston to last until June."
    :keep_for_boston =>
      "Keep enough ice in Boston to last until June. Ships on Repeat would take too much."
    :in_danger(town) => "{town.label} is in danger of losing the habit."
    :cut_ice => "Send crews onto Boston's pond. There'll be no more ice after February."
    :hold_reserves =>
      "A mild winter is coming. Keep ice back now, and it will be worth half as much again."
    :restack(town) =>
      "The stack in {town.label} shows the air too many faces. Try another length and width."
    :add_sawdust(town) => "More sawdust would slow the melting in {town.label}."
    :build_shed(town) =>
      "Our ice lies on an open quay in {town.label}. A shed there could be packed with sawdust."
    :offer_samples(town) =>
      "Nobody in {town.label} has a use for ice. Cheap samples would teach them."
    :raise_price(town) =>
      "{town.label} has the habit now. Stop the samples, and ask a proper price."
    :sail(ship) => "{ship_name(ship)} lies idle. Choose a hot port, and let her sail."
    :expand => "We can afford another ship. The farthest towns pay the most, and big cargoes last the longest."
    :wait_for_winter => "The ice is all gone. Press Run, and wait for January."
    :let_time_pass => "All's in hand. Go on to next month."
  }
}
