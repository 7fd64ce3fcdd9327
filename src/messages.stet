// Packs a day's periods into numbered messages, each of which can be read without the others.
import time
import ./wording {
  Series, before_periods_words, between_bands, between_periods, heading, heading_words,
}

// One period in words. Its label is the names of the camps that it's for, or a push's route.
pub data Entry { label: Text, period: Text }

// `text` holds the entries from `first` up to `end`.
pub data Message { first: Size, end: Size, text: Text } where first < end

// The entry doesn't fit even in a message of its own.
pub data TooLong { entry: Entry }

// The entries in words. The first always has its label, and the rest do when the label changes.
pub spec fn body(entries: [Entry], series: Series) -> [u8] {
  last = entries.last() else return []
  earlier = entries[..entries.size - 1]
  previous = earlier.last() else return last.label + before_periods_words(series) + last.period
  body(earlier, series)
    + if previous.label == last.label {
      ", " + last.period
    } else {
      "; " + last.label + before_periods_words(series) + last.period
    }
}

// Each entry is in one message, and each message is a heading and its entries, within the limit.
pub spec fn carries(
  messages: [Message],
  date: time.Date,
  entries: [Entry],
  max_chars: Int,
  total: Int,
  series: Series,
) -> Bool {
  (every at in 0..entries.size {
    messages.count(message => message.first <= at < message.end) == 1
  })
    and every at, message in messages {
      message.text.size <= max_chars
        and message.end <= entries.size
        and message.text
          == heading_words(date, at + 1, total, series)
            + body(entries[message.first..message.end], series)
    }
}

// Each entry would fit in a message of its own, even as the last of them.
pub spec fn fit_alone(entries: [Entry], date: time.Date, max_chars: Int, series: Series) -> Bool {
  every entry in entries {
    heading_words(date, entries.size, entries.size, series).size
        + entry.label.size
        + before_periods_words(series).size
        + entry.period.size
      <= max_chars
  }
}

pub fn pack(
  date: time.Date,
  entries: [Entry],
  max_chars: Int,
  series: Series = :own,
) -> List<Message> {
  claim if succeeds {
    carries(result, date, entries, max_chars, result.size, series)
  }

  claim if fit_alone(entries, date, max_chars, series) { succeeds }

  // The total is in each heading, so one with more digits leaves less room, and may grow again.
  // It never shrinks, and it settles once its digits have.
  var total = 1
  loop {
    messages = pack_with_total(date, entries, max_chars, total, series)
    if messages.size == total { return messages }
    total = messages.size
  }
}

fn pack_with_total(
  date: time.Date,
  entries: [Entry],
  max_chars: Int,
  total: Int,
  series: Series,
) -> List<Message> {
  claim if succeeds {
    carries(result, date, entries, max_chars, total, series) and result.size <= entries.size
  }

  claim if fit_alone(entries, date, max_chars, series) and 0 <= total <= max(entries.size, 1) {
    succeeds
  }

  var messages = List<Message>(), first: Size = 0
  while first < entries.size {
    proof wording.heading_grows(date, messages.size + 1, total, entries.size, series)
    message =
      fill(heading(date, messages.size + 1, total, series), entries, first, max_chars, series)
    first = message.end
    messages.push(message)
  }

  messages
}

// Makes one message, with as many of the entries from `first` on as fit.
fn fill(opening: Str, entries: [Entry], first: Size, max_chars: Int, series: Series) -> Message {
  proved require first < entries.size
  claim fails
    == (opening.size
        + entries[first].label.size
        + before_periods_words(series).size
        + entries[first].period.size
      > max_chars)
  claim if succeeds {
    result.first == first
      and result.end <= entries.size
      and result.text.size <= max_chars
      and result.text == opening + body(entries[first..result.end], series)
  }

  var text = opening + entries[first].label + series.before_periods + entries[first].period
  if text.size > max_chars { fail TooLong { entry: entries[first] } }

  var end: Size = first + 1
  while end < entries.size {
    entry = entries[end]
    more = if entry.label == entries[end - 1].label {
      between_periods + entry.period
    } else {
      between_bands + entry.label + series.before_periods + entry.period
    }

    if text.size + more.size > max_chars { break }
    text.add(more)
    end += 1
  }

  Message { first, end, text }
}
