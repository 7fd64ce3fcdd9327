const date = time.Date { year: 2027, month: 5, day: 20 }

const entries: List<Entry> = [
  Entry { label: "Top", period: "early" },
  Entry { label: "Top", period: "late" },
  Entry { label: "C2+C1", period: "all day" },
]

fn packed(given: [Entry], max_chars: Int) -> Text {
  pack(date, given, max_chars).map(message => message.text).join("\n")
}

test "a message may be exactly as long as the limit" {
  whole = "20May 1/1 Top: early, late; C2+C1: all day"
  expect packed(entries, whole.size) == whole
  expect packed(entries, whole.size - 1) == "20May 1/2 Top: early, late\n20May 2/2 C2+C1: all day"
}

test "a message that continues a camp names it again" {
  expect packed(entries[..2], 25) == "20May 1/2 Top: early\n20May 2/2 Top: late"
}

test "an entry is never cut to fit" {
  expect packed(entries, 23) fails TooLong { entry: Entry { period: "all day", .. } }
}

test "a total with two digits takes room from every message" {
  // Two entries fit under a heading such as 1/9, but only one under 1/10.
  entry = Entry { label: "A", period: "xx" }
  expect pack(date, List.filled(18, entry), 19).size == 9

  messages = pack(date, List.filled(19, entry), 19)
  expect messages.size == 19
  expect messages[0].text == "20May 1/19 A: xx" and messages[18].text == "20May 19/19 A: xx"
}

test "each push message says that it's one, and repeats its route and the word leave" {
  whole = "20May PUSH 1/1 Top: leave early, late"
  expect pack(date, entries[..2], whole.size, :push).map(message => message.text) == [whole]
  expect pack(date, entries[..2], whole.size - 1, :push).map(message => message.text)
    == ["20May PUSH 1/2 Top: leave early", "20May PUSH 2/2 Top: leave late"]
}
