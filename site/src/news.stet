// The things that happen in a night that are worth a word.
import ./rules/books { order_bonus }
import ./status { Status, naira }

pub fn between(before: Status, now: Status) -> List<Text> {
  var news = List<Text>()
  if now.tick < before.tick { return news }

  for occasion in now.fed {
    if not before.fed.has(occasion) {
      news.push("First sale to the {occasion.title.lower_ascii()} crowd!")
    }
  }

  if before.has_power and not now.has_power { news.push("NEPA don take light. The power is out.") }
  if now.has_power and not before.has_power { news.push("Up NEPA! The power is back.") }
  if now.meters_to_go == 0 and before.meters_to_go > 0 {
    news.push("You've reached the far side of town!")
  }

  // These come last, since only the three newest toasts are kept.
  for order in now.orders {
    if not before.orders.any(was => was.occasion == order.occasion and was.state == :open) {
      continue
    }

    title = order.occasion.title
    if order.state == :filled {
      news.push("{title} order filled! That's {naira(order_bonus)}.")
    }

    if order.state == :missed { news.push("{title} order missed.") }
  }

  news
}
