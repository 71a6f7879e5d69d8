test "news that differs only in its town is joined, and news of ships isn't" {
  news: List<News> = [
    :unpaid(0), :unpaid(1), :ran_out(:rio), :stall_closed(:rio), :ran_out(:boston),
    :habit_broken(:havana),
  ]
  expect headlines(news) == [
    Headline { news: :stall_closed(:rio), towns: [:rio] },
    Headline { news: :unpaid(0), towns: [] },
    Headline { news: :unpaid(1), towns: [] },
    Headline { news: :ran_out(:boston), towns: [:boston, :rio] },
    Headline { news: :habit_broken(:havana), towns: [:havana] },
  ]
}

test "each piece of news is in just one headline, and no headline makes any up" (items: Set<News>) {
  var news = List<News>(), told = List<News>()
  for item in items { news.push(item) }
  for headline in headlines(news) {
    if headline.towns.is_empty() { told.push(headline.news) }
    told.append(headline.towns.filter_map(town => told_of(town, headline.news)))
  }

  expect told.size == news.size and news.all(item => told.has(item))
}
