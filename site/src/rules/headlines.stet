// The month's news as it's printed: what's urgent comes first, and nothing is said twice.
import ./news { News }
import ./town { Town }

// A piece of news, and all the towns that it's told of, in the order of the tabs.
pub data Headline { news: News, towns: List<Town> }

pub fn headlines(news: [News]) -> List<Headline> {
  var joined = List<Headline>()
  for item in news.sorted_by(item => not item.is_urgent()) {
    towns = Town.all.filter(town => told_of(town, item) is some(alike) and news.has(alike))

    // The first town's news speaks for the rest.
    if towns.first() is some(first) and told_of(first, item) != item { continue }
    joined.push(Headline { news: item, towns })
  }

  joined
}

// The same news of that town, if a town is all that it names.
fn told_of(town: Town, news: News) -> News? {
  match news {
    :first_customers(_) => :first_customers(town)
    :ran_out(_) => :ran_out(town)
    :habit_at_risk(_) => :habit_at_risk(town)
    :stall_closed(_) => :stall_closed(town)
    :habit_broken(_) => :habit_broken(town)
    :agent_quit(_) => :agent_quit(town)
    :winter(_) | :mild_winter_ahead | :last_month_to_cut | :boston_needs_ice => none
    :landed(_, _) | :awaits_orders(_) | :unpaid(_) => none
  }
}
