// A draft with its asides, for tests that edit one without opening the page.
import ./asides { Aside, carried_over, statuses_of, with_aside, without_aside }
import ./findings { Status }
import ./helpers { cards_of }

pub data Draft { text: Text, asides: List<Aside> = [] }

pub fn Draft.statuses(self) -> List<Status> { statuses_of(cards_of(@text), @asides, @text) }

pub fn Draft.set_aside(edit self, index: Int) {
  @asides = with_aside(@asides, cards_of(@text)[index], @text)
}

pub fn Draft.bring_back(edit self, index: Int) {
  @asides = without_aside(@asides, cards_of(@text)[index], @text)
}

pub fn Draft.rewrite(edit self, text: Str, caret: Int? = none) {
  @asides = carried_over(@asides, cards_of(@text), @text, text, caret)
  @text = text
}

// Backspaces over the first `old_words`, and types the others there a key at a time.
pub fn Draft.retype(edit self, old_words: Str, new_words: Str) {
  at = @text.find_bytes(old_words) else panic("they're in the draft")
  (head, tail) = (Text(@text[..at]), Text(@text[at + old_words.size..]))
  for size in reverse 0..old_words.size {
    @rewrite("{head}{old_words[..size]}{tail}", caret: at + size)
  }

  for size in 1..=new_words.size {
    @rewrite("{head}{new_words[..size]}{tail}", caret: at + size)
  }
}

// Makes the change either a key at a time or all at once.
pub fn Draft.change(edit self, old_words: Str, new_words: Str, is_typed: Bool) {
  if is_typed {
    @retype(old_words, new_words)
  } else {
    @rewrite(@text.replace(old_words, new_words))
  }
}

// The words go in that many bytes at a time.
pub fn Draft.insert(edit self, at: Int, words: Str, step: Int) {
  (head, tail) = (Text(@text[..at]), Text(@text[at..]))
  for count in 1..=words.size.ceil_div(step) {
    typed = words.first_bytes(count * step)
    @rewrite("{head}{typed}{tail}", caret: at + typed.size)
  }
}

pub fn Draft.warnings(self) -> List<Text> {
  var warnings = List<Text>()
  statuses = @statuses()
  for index, card in cards_of(@text) {
    if statuses[index] is :flagged | :doubt { warnings.push(card.headline()) }
    if statuses[index] == :aside { warnings.push("Aside") }
  }

  warnings
}

pub fn all_aside(text: Str) -> Draft {
  var draft = Draft { text }
  for index in 0..cards_of(draft.text).size { draft.set_aside(index) }
  draft
}
