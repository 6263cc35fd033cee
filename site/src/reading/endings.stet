// Tells where a sentence may only seem to end, as it does inside "St. Louis".
import ./abbreviations { is_initial_or_plc }
import ./clauses { is_pause }
import ./tokens { Token }

// Whether all that follows the `last` token, up to `next`, is a lone line break, or the period of
// initials, "plc." or a short word with a capital.
pub fn may_run_on(last: Token, next: Int, text: Str) -> Bool {
  gap = text[last.span.end..next]
  line_breaks = gap.bytes.count(byte => byte == '\n')
  if gap.is_blank() { return line_breaks == 1 }
  word = last.span.text_in(text).bytes
  is_short = word.size <= 3 and word[0] is 'A'..='Z' and word[1..].all(byte => byte is 'a'..='z')
  gap.trim() == "." and line_breaks <= 1 and (is_short or is_initial_or_plc(last.text))
}

// A bullet does, and so does a subject that leads straight to its verb, as in "Costs fell".
pub fn plainly_begins(sentence: [Token]) -> Bool {
  opening = sentence[
    ..sentence.find_where(token => is_pause(token) or token.is_figure()) else sentence.size
  ]
  sentence[0].meaning is :bullet
    or opening.any(token => token.is_verb() or token.meaning is :was | :contributed)
}
