// The one way that the page itself changes the analyst's words.
import ../reading/span { Span }

pub data Replacement { at: Int, before: Text, after: Text }

pub fn replacing(text: Str, span: Span, after: Str) -> Replacement {
  Replacement { at: span.start, before: span.text_in(text), after }
}

pub fn Replacement.span(self) -> Span { Span { start: @at, end: @at + @before.size } }

// Makes one replacement of two that don't overlap, keeping the text between them.
pub fn Replacement.and_also(self, other: Replacement, text: Str) -> Replacement {
  if other.at < @at { return other.and_also(self, text) }
  between = text[@span().end..other.at]
  Replacement {
    at: @at,
    before: "{@before}{between}{other.before}",
    after: "{@after}{between}{other.after}",
  }
}

// It's none if the words to replace are no longer there.
pub fn Replacement.applied_to(self, text: Str) -> Text? {
  // Just the words that were chosen change, and everything around them stays as it was.
  claim if result is some(changed) {
    0 <= @at
      and @at + @before.size <= text.size
      and text.bytes[@at..@at + @before.size] == @before.bytes
      and changed.bytes == text.bytes[..@at] + @after.bytes + text.bytes[@at + @before.size..]
  }

  claim if @at >= 0 and appears_at(text.bytes, @before.bytes, @at) { result is not none }

  end = @at + @before.size
  if @at < 0 or end > text.size or text.bytes[@at..end] != @before.bytes { return none }
  "{text[..@at]}{@after}{text[end..]}"
}
