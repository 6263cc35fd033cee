// Cuts a draft into passages, and finds the statements in each. A passage is a sentence, with any
// sentences or bullets after it that go on about its move, so it can be read with nothing around
// it.
import ../arithmetic/facts { Direction }
import ./cause { is_naming }
import ./causes { Causes, announced_in, causes_after }
import ./clauses { Clause, clauses_of }
import ./joining { join_recaps }
import ./measure { measures_of }
import ./moves { statement_of }
import ./recaps { keep_names_whole, recap_in, recaps_in }
import ./sentence_ends { may_be_cut_short, sentences_of }
import ./skipped { note_skipped }
import ./span { Span }
import ./statement { Statement }
import ./tokens { Token, meaning_at, tokens_of }

// One that may be cut short keeps its period or line break, so that its list can be left open.
pub fn passages_of(text: Str) -> List<Span> {
  var passages = List<List<Token>>()
  for sentence in sentences_of(tokens_of(text)) {
    if passages.last() is some(passage) and gives_causes(passage, sentence, text) {
      passages[passages.size - 1].extend(sentence)
    } else {
      passages.push(sentence)
    }
  }

  var spans = List<Span>()
  for index, tokens in passages {
    last = tokens[tokens.size - 1]
    var span = tokens[0].span.through(last.span)
    if passages.get(index + 1) is some(next) and may_be_cut_short(last, next, text) {
      span.end = next[0].span.start
    }

    spans.push(span)
  }

  spans
}

fn gives_causes(passage: [Token], sentence: [Token], text: Str) -> Bool {
  if not passage.any(token => token.is_figure()) { return false }
  last = passage[passage.size - 1]
  line_breaks = text[last.span.end..sentence[0].span.start].bytes.count(byte => byte == '\n')
  has_bullets = passage[1..].any(token => token.meaning is :bullet)
  if sentence[0].meaning is :bullet {
    return passage[0].meaning is not :bullet
      and (has_bullets or last.meaning is :colon or announced_in(passage) is not none)
  }

  // A list isn't whole without its offsets, even if they have a paragraph of their own.
  if refers_back(sentence) and only_offsets(sentence) { return true }
  if line_breaks > 1 or (line_breaks == 1 and has_bullets) { return false }
  is_in_plain_list = passage[0].span.through(sentence[0].span).text_in(text).contains(":\n")
  is_in_plain_list
    or has_bullets
    or refers_back(sentence)
    or is_contribution(sentence)
    or lends_its_word(passage, sentence, text)
}

// "The sharp increase came from…" only joins a statement that its word is held to.
fn lends_its_word(passage: [Token], sentence: [Token], text: Str) -> Bool {
  word = recap_in(sentence)?.word else return false
  joined = passage[0].span.through(sentence[sentence.size - 1].span)
  statements_in(joined.text_in(text)).any(
    statement => joined.start + statement.span.start < sentence[0].span.start
      and statement.words.any(own => own.span.moved(joined.start) == word.span)
  )
}

// As in "The increase was driven by…" and "This was partly offset by…".
fn refers_back(sentence: [Token]) -> Bool {
  cue = sentence.find_where(token => token.meaning is :because | :offset) else return false
  (sentence[0].text is "this" | "that" | "these" | "it"
      or meaning_at(sentence, 1) is :direction(_)
      or sentence[0].text == "growth")
    and sentence[..cue].all(token => not token.is_figure() and not token.is_verb())
}

// "The increase was offset by…" names nothing new, as "The increase in costs was offset by…" does.
fn only_offsets(sentence: [Token]) -> Bool {
  cue = sentence.find_where(token => token.meaning is :offset) else return false
  not sentence[..cue].any(is_naming)
}

// As in "Pricing added $0.3m".
fn is_contribution(sentence: [Token]) -> Bool {
  sentence.any(token => token.meaning is :contributed | :subtracted)
    and not sentence.any(token => token.is_verb())
}

pub fn statements_in(passage: Str) -> List<Statement> {
  var tokens = tokens_of(passage)

  // Its figures are paired by their order, and not by the words beside them.
  if tokens.any(token => token.text == "respectively") { return [] }

  recaps = recaps_in(sentences_of(tokens))
  keep_names_whole(edit tokens, recaps)
  var statements = List<Statement>(), subject = "Statement", read_to = 0
  clauses = clauses_of(tokens, passage)
  measures = measures_of(clauses, tokens, passage)
  for index, clause in clauses {
    var statement = statement_of(clause, measures[index], tokens, passage) else continue
    if statement.subject == "" { statement.subject = subject }
    subject = statement.subject

    // A cause can be a statement too, as in "driven by cloud, which rose $1m to $3m from $2m".
    is_a_cause = statement.span.start < read_to
    if is_a_cause and (statement.start is none or statement.end is none) { continue }
    left_out = join_recaps(edit statement, recaps, clause, measures[index], tokens, passage)
    if is_a_cause {
      statement.drop_moves_per_share(tokens)
      statements.push(statement)
      continue
    }

    // A loss worsens by growing, but its causes may be worded by what they took from profit.
    is_two_faced = measures[index].is_loss and statement.words.all(word => word.has_merit())
    move = if is_two_faced { none } else { statement.direction() }
    told = with_recaps(clause, statement, tokens)
    if causes_before(left_out, told, move, tokens, passage) is some(causes) {
      statement.explain(causes)
    }

    statement.drop_moves_per_share(tokens)

    if statement.says_enough() {
      // Causes that are left out don't become statements of their own.
      unread = if left_out is none { none } else { causes_after(told, move, tokens, passage) }
      read_to = max(statement.span.end, unread?.span.end else 0)
      statements.push(statement)
    }
  }

  note_skipped(edit statements, tokens, passage)
  statements
}

// If a statement has figures in later sentences, its causes come after those.
fn with_recaps(clause: Clause, statement: Statement, tokens: [Token]) -> Clause {
  end = tokens[clause.next - 1].span.end
  if statement.figures().all(((_, figure)) => figure.span.start < end) { return clause }
  Clause { ..clause, next: tokens.partition_point(token => token.span.start < statement.span.end) }
}

// The sentence that's `left_out` ends the list. If there's more after that, such as an offset, it
// may belong to either.
fn causes_before(
  left_out: Span?,
  clause: Clause,
  move: Direction?,
  tokens: [Token],
  text: Str,
) -> Causes? {
  sentence = left_out else return causes_after(clause, move, tokens, text)
  kept = tokens[..tokens.partition_point(token => token.span.start < sentence.start)]
  var causes = try causes_after(clause, move, kept, text)
  has_bullets = kept[clause.next..].any(token => token.meaning is :bullet)
  may_resume = sentences_of(
    tokens[tokens.partition_point(token => token.span.start < sentence.end)..]
  ).any(later => has_bullets or later[0].meaning is not :bullet)
  is_cut_short = kept.all(token => token.span.start < causes.span.end or token.meaning is :stop)
  if may_resume and is_cut_short { causes.is_complete = false }
  causes
}
