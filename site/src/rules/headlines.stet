// Which of the news the Gazette shows.
import ./calendar { ticks_per_month }
import ./world { News }

const fewest_stories = 4

spec fn is_of_this_month_or_last(story: News, now: Int) -> Bool {
  story.tick.floor_div(160) >= now.floor_div(160) - 1
}

// `news` is oldest first, and the result is newest first.
pub fn shown(news: [News], now: Int) -> List<News> {
  // It's the latest stories, with none skipped.
  claim min(news.size, 4) <= result.size <= news.size
  claim every k, story in result { story == news[news.size - 1 - k] }

  // It goes back as far as this month's and last month's do, and further only to make up four.
  claim every k, story in news {
    if is_of_this_month_or_last(story, now) { news.size - k <= result.size }
  }

  claim result.size <= 4 or is_of_this_month_or_last(news[news.size - result.size], now)

  // However much happens after it, there's a whole month in which to read a story.
  claim every story in news { now - story.tick > ticks_per_month or result.has(story) }

  last_month_began = (now.floor_div(ticks_per_month) - 1) * ticks_per_month
  first_recent = news.find_where(story => story.tick >= last_month_began) else news.size
  news[min(first_recent, max(news.size - fewest_stories, 0))..].reversed()
}
