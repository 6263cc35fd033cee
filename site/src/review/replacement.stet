// The one way that the page itself changes the analyst's words.
import ../reading/span { Span }

pub data Replacement { at: Int, before: Text, after: Text }

pub fn replacing(text: Str, span: Span, after: Str) -> Replacement {
  Replacement { at: span.start, before: span.text_in(text), after }
}

pub fn Replacement.span(self) -> Span { Span { start: @at, end: @at + @before.size } }

spec fn end_of(replacement: Replacement) -> Int { replacement.at + replacement.before.size }

spec fn fits(replacement: Replacement, text: Str) -> Bool {
  0 <= replacement.at
    and end_of(replacement) <= text.size
    and text.bytes[replacement.at..end_of(replacement)] == replacement.before.bytes
}

// Makes one replacement of two that don't overlap, keeping the text between them.
pub fn Replacement.and_also(self, other: Replacement, text: Str) -> Replacement {
  spec first = if other.at < @at { other } else { self }
  spec second = if other.at < @at { self } else { other }

  // It makes both changes, and the text before, between and after them stays as it was.
  claim if fits(first, text) and fits(second, text) {
    fits(result, text)
      and end_of(first) <= second.at
      and result.at == first.at
      and end_of(result) == end_of(second)
      and result.after.bytes
        == first.after.bytes + text.bytes[end_of(first)..second.at] + second.after.bytes
  }

  if other.at < @at { return other.and_also(self, text) }
  between = text[@span().end..other.at]
  Replacement {
    at: @at,
    before: "{@before}{between}{other.before}",
    after: "{@after}{between}{other.after}",
  }
}

// It's none if the words to replace are no longer there.
pub fn Replacement.applied_to(self, text: Str) -> Text? {
  // Just the words that were chosen change, and everything around them stays as it was.
  claim if result is some(changed) {
    0 <= @at
      and @at + @before.size <= text.size
      and text.bytes[@at..@at + @before.size] == @before.bytes
      and changed.bytes == text.bytes[..@at] + @after.bytes + text.bytes[@at + @before.size..]
  }

  claim if @at >= 0 and appears_at(text.bytes, @before.bytes, @at) { result is not none }

  end = @at + @before.size
  if @at < 0 or end > text.size or text.bytes[@at..end] != @before.bytes { return none }
  "{text[..@at]}{@after}{text[end..]}"
}
