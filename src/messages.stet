// Packs a day's periods into numbered messages, each of which can be read without the others.
import time
import ./wording { after_camps, between_bands, between_periods, heading, heading_words }

// One period in words, and the names of the camps that it's for.
pub data Entry { camps: Text, period: Text }

// `text` holds the entries from `first` up to `end`.
pub data Message { first: Size, end: Size, text: Text } where first < end

// The entry doesn't fit even in a message of its own.
pub data TooLong { entry: Entry }

// The entries in words. The first always names its camps, and the rest do when the camps change.
pub spec fn body(entries: [Entry]) -> [u8] {
  last = entries.last() else return []
  earlier = entries[..entries.size - 1]
  previous = earlier.last() else return last.camps + ": " + last.period
  body(earlier)
    + if previous.camps == last.camps {
      ", " + last.period
    } else {
      "; " + last.camps + ": " + last.period
    }
}

// Each entry is in one message, and each message is a heading and its entries, within the limit.
pub spec fn carries(
  messages: [Message],
  date: time.Date,
  entries: [Entry],
  max_chars: Int,
  total: Int,
) -> Bool {
  (every at in 0..entries.size {
    messages.count(message => message.first <= at < message.end) == 1
  })
    and every at, message in messages {
      message.text.size <= max_chars
        and message.end <= entries.size
        and message.text
          == heading_words(date, at + 1, total) + body(entries[message.first..message.end])
    }
}

// Each entry would fit in a message of its own, even as the last of them.
pub spec fn fit_alone(entries: [Entry], date: time.Date, max_chars: Int) -> Bool {
  every entry in entries {
    heading_words(date, entries.size, entries.size).size + entry.camps.size + 2 + entry.period.size
      <= max_chars
  }
}

pub fn pack(date: time.Date, entries: [Entry], max_chars: Int) -> List<Message> {
  claim if succeeds { carries(result, date, entries, max_chars, result.size) }
  claim if fit_alone(entries, date, max_chars) { succeeds }

  // The total is in each heading, so one with more digits leaves less room, and may grow again.
  // It never shrinks, and it settles once its digits have.
  var total = 1
  loop {
    messages = pack_with_total(date, entries, max_chars, total)
    if messages.size == total { return messages }
    total = messages.size
  }
}

fn pack_with_total(date: time.Date, entries: [Entry], max_chars: Int, total: Int) -> List<Message> {
  claim if succeeds {
    carries(result, date, entries, max_chars, total) and result.size <= entries.size
  }

  claim if fit_alone(entries, date, max_chars) and 0 <= total <= max(entries.size, 1) { succeeds }

  var messages = List<Message>(), first: Size = 0
  while first < entries.size {
    proof wording.heading_grows(date, messages.size + 1, total, entries.size)
    message = fill(heading(date, messages.size + 1, total), entries, first, max_chars)
    first = message.end
    messages.push(message)
  }

  messages
}

// Makes one message, with as many of the entries from `first` on as fit.
fn fill(opening: Str, entries: [Entry], first: Size, max_chars: Int) -> Message {
  proved require first < entries.size
  claim fails
    == (opening.size + entries[first].camps.size + 2 + entries[first].period.size > max_chars)
  claim if succeeds {
    result.first == first
      and result.end <= entries.size
      and result.text.size <= max_chars
      and result.text == opening + body(entries[first..result.end])
  }

  var text = opening + entries[first].camps + after_camps + entries[first].period
  if text.size > max_chars { fail TooLong { entry: entries[first] } }

  var end: Size = first + 1
  while end < entries.size {
    entry = entries[end]
    more = if entry.camps == entries[end - 1].camps {
      between_periods + entry.period
    } else {
      between_bands + entry.camps + after_camps + entry.period
    }

    if text.size + more.size > max_chars { break }
    text.add(more)
    end += 1
  }

  Message { first, end, text }
}
