import ./merchant { played }

test "a stall that's shut all summer loses its town, and one that opens for a month keeps it" {
  // That's May 1810 in Havana, and November 1810 in Rio.
  (town, spring) = each((Town.havana, 52), (Town.rio, 58))
  shut: List<Move> = [:give(:set_pricing(town, :closed)), :next_month]
  open: List<Move> = [:give(:set_pricing(town, :fair)), :next_month]

  (start, dry) = play_into_summer(played(spring), town, shut + shut + shut)
  expect start.company.port(town).market.demand > 0
  expect dry.company.port(town).market.demand == 0

  (_, served) = play_into_summer(played(spring), town, open + shut + shut)
  expect served.company.port(town).market.demand > 0
}
