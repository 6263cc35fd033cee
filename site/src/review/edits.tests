// The span is between the square brackets.
fn after_editing(marked: Str, after: Str) -> Text {
  (head, rest) = marked.cut('[')
  (inner, tail) = (rest else "").cut(']')
  span = followed(
    Span { start: head.size, end: head.size + inner.size },
    edits_between("{head}{inner}{tail else ""}", after),
  )
  "{after[..span.start]}[{span.text_in(after)}]{after[span.end..]}"
}

test "a span follows its words through an edit" {
  (before, after) = each(
    ("Tax was [70%].", "Café tax was [70%] again."),
    ("Tax was [70%].", "Tax was 70% in Asia. Tax was [70%]."),
    ("Tax was 70% in Asia.\nTax was [70%].", "Tax was [70%]."),
    ("Tax was [70%].\nRent rose.", "Fuel fell.\nOur tax was [70%].\nRent rose."),
    ("Tax was [70%]. Tax was 70%.", "Tax is [70%]. Tax was 70%."),
    ("Tax was [70%].", "Tax was ([70%])."),
    ("Tax was [70%].", "Tax was [j70%]."),
    ("Tax was [70%].", "Tax was [7]."),
    ("Tax was [7].", "Tax was []."),
    ("Tax was [].", "Tax was []7."),
    ("Rent rose.\nTax was [70%].", "Rent rose.[]"),
    ("Tax was [70%].", "[]"),
  )
  expect after_editing(before, after.replace("[", "").replace("]", "")) == after
}

const pieces: List<Text> = ["Tax", " ", ". ", "\n", "€5.0m", "é", "rose", ".", "5"]

test "the edits turn one text into the other" (first: List<u8>, second: List<u8>) {
  before = first.map(choice => pieces[choice % pieces.size]).join("")
  after = second.map(choice => pieces[choice % pieces.size]).join("")
  var rebuilt = "", kept_from = 0
  for change in edits_between(before, after) {
    rebuilt.add(before[kept_from..change.before.start])
    expect rebuilt.size == change.after.start
    rebuilt.add(change.after.text_in(after))
    kept_from = change.before.end
  }

  expect rebuilt + before[kept_from..] == after
}
