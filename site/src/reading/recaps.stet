// Reads a recap: a sentence that names a move again to give its causes, as "The increase was due
// to…" does.
import ./clauses { Word }
import ./tokens { Token }
import ./vocabulary { Wording }

pub data Recap { word: Word }

// One with a figure before its causes isn't a recap, and nor is one that only gives an offset.
pub fn recap_in(sentence: [Token]) -> Recap? {
  cue = try sentence.find_where(token => token.meaning is :because | :offset)
  if sentence[cue].meaning is :offset
      or sentence[..cue].any(token => token.is_figure() or token.is_verb()) {
    return none
  }

  link = sentence[..cue].find_where(token => token.meaning is :was | :partly) else cue
  [article, noun] = sentence[..link] else return none
  :direction(wording) = noun.meaning else return none
  if article.text is not "the" | "this" | "that"
      or wording.form != :noun
      or wording.opposite == "" {
    return none
  }

  Recap { word: Word { span: noun.span, wording } }
}
