// Follows a stretch of text from one version of the draft to the next.
import diff
import ../reading/span { Span }

// The words that were at `before` gave way to those at `after`. Either may be empty.
pub data Edit { before: Span, after: Span }

// The text alone can't say whether a like sentence went before another or inside it. But typing and
// pasting leave the caret at the end of what's new.
pub fn edits_up_to(caret: Int, before: Str, after: Str) -> List<Edit> {
  head = after.first_bytes(caret)
  earlier = before.strip_suffix(after[head.size..]) else return edits_between(before, after)
  edits_between(earlier, head)
}

// Whole sentences are matched first, so that a new one isn't taken for an old one that it
// resembles. What's between those is compared by its words.
fn edits_between(before: Str, after: Str) -> List<Edit> {
  (earlier, later) = (sentences_in(before), sentences_in(after))
  kept =
    kept_between(earlier.map(span => span.text_in(before)), later.map(span => span.text_in(after)))
  var edits = List<Edit>(), from = 0, to = 0
  for (was, now) in kept {
    edits.append(edits_in(before[from..earlier[was].start], after[to..later[now].start], from, to))
    (from, to) = (earlier[was].end, later[now].end)
  }

  edits + edits_in(before[from..], after[to..], from, to)
}

// The two indexes of each sentence that's unchanged. Those at either end are paired off first, or
// an edit to one of two copies could pass for the removal of the other.
fn kept_between(earlier: [Text], later: [Text]) -> List<(Int, Int)> {
  var head = 0, was = earlier.size, now = later.size
  while head < min(was, now) and earlier[head] == later[head] { head += 1 }
  while head < min(was, now) and earlier[was - 1] == later[now - 1] {
    (was, now) = (was - 1, now - 1)
  }

  var kept = List<(Int, Int)>()
  for index in 0..head { kept.push((index, index)) }
  for change in diff.items(earlier[head..was], later[head..now]) {
    if change is :same(one, other) { kept.push((head + one, head + other)) }
  }

  for index in 0..earlier.size - was { kept.push((was + index, now + index)) }
  kept
}

// These are only cut roughly, since all that matters is whether each has changed.
fn sentences_in(text: Str) -> List<Span> {
  var sentences = List<Span>(), start = 0
  for at in 0..=text.size {
    if at == text.size or text[at] == '\n' or (text[at] == ' ' and at > 0 and text[at - 1] == '.') {
      if start < at { sentences.push(Span { start, end: at }) }
      start = at + 1
    }
  }

  sentences
}

// The two stretches begin that far into their drafts.
fn edits_in(before: Str, after: Str, before_start: Int, after_start: Int) -> List<Edit> {
  if before == after { return [] }
  var edits = List<Edit>(), from = before_start, to = after_start
  for segment in diff.words(before, after) {
    removed = Span {
      start: from,
      end: from + if segment.kind == :added { 0 } else { segment.text.size },
    }

    added = Span {
      start: to,
      end: to + if segment.kind == :removed { 0 } else { segment.text.size },
    }

    (from, to) = (removed.end, added.end)
    if segment.kind == :same { continue }
    if edits.last() is some(last) and last.before.end == removed.start {
      edits[edits.size - 1] = Edit {
        before: last.before.through(removed),
        after: last.after.through(added),
      }
    } else {
      edits.push(Edit { before: removed, after: added })
    }
  }

  edits
}

// It takes in any words that replace some of its own, but not those that are only put beside it. If
// it's all removed, it's left empty where it stood.
pub fn followed(span: Span, edits: [Edit]) -> Span {
  end = match edits[..edits.partition_point(it => it.before.start < span.end)].last() {
    some(last) => last.after.end + max(span.end - last.before.end, 0)
    none => span.end
  }

  start = match edits[..edits.partition_point(it => it.before.start <= span.start)].last() {
    some(last) if span.start < last.before.end => last.after.start
    some(last) => last.after.end + span.start - last.before.end
    none => span.start
  }

  Span { start: min(start, end), end }
}
