import json { Json }

// A stretch of text, in bytes.
pub data Span { start: Int, end: Int }
pub Span is Json

pub fn Span.text_in(self, text: Str) -> Text { text[@start..@end] }

// A caret at either edge counts as inside.
pub fn Span.touches(self, caret: Int) -> Bool { @start <= caret <= @end }

pub fn Span.has(self, inner: Span) -> Bool { @start <= inner.start and inner.end <= @end }

pub fn Span.overlaps(self, other: Span) -> Bool { @start < other.end and other.start < @end }

pub fn Span.through(self, last: Span) -> Span { Span { start: @start, end: last.end } }

pub fn Span.moved(self, distance: Int) -> Span {
  Span { start: @start + distance, end: @end + distance }
}
