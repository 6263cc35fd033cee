// Finds the statements in one passage, each with the recaps and the causes that follow it.
import ../arithmetic/facts { Direction }
import ./causes { Causes, causes_after }
import ./clauses { Clause, clauses_of }
import ./joining { join_recaps }
import ./measure { Measure, measures_of }
import ./moves { statement_of }
import ./recaps { PlacedRecap, keep_names_whole, recaps_in }
import ./sentence_ends { sentences_of }
import ./span { Span }
import ./statement { Statement }
import ./tokens { Token, tokens_of }

pub data Passage { text: Str, tokens: List<Token>, recaps: List<PlacedRecap> }

pub fn Passage.new(text: Str) -> Passage {
  var tokens = tokens_of(text)

  // Its figures are paired by their order, and not by the words beside them, so none of it is read.
  if tokens.any(token => token.text == "respectively") { tokens.clear() }

  recaps = recaps_in(tokens)
  keep_names_whole(edit tokens, recaps)
  Passage { text, tokens, recaps }
}

// None of them has its `skipped` amount yet. review/skipped.stet adds those.
pub fn Passage.statements(self) -> List<Statement> {
  clauses = clauses_of(@tokens, @text)
  measures = measures_of(clauses, @tokens, @text)
  var statements = List<Statement>(), subject = "Statement", causes_end = 0
  for index, clause in clauses {
    var statement = statement_of(clause, measures[index], @tokens, @text) else continue
    if statement.subject == "" { statement.subject = subject }
    subject = statement.subject

    if statement.span.start >= causes_end {
      causes_end = @read_on(edit statement, clause, measures[index]) else continue
      statements.push(statement)
    } else if statement.start is not none and statement.end is not none {
      // A cause can be a statement too, as in "driven by cloud, which rose $1m to $3m from $2m". It
      // has no causes of its own.
      _ = join_recaps(edit statement, @recaps, clause, measures[index], @tokens, @text)
      statement.drop_moves_per_share(@tokens)
      statements.push(statement)
    }
  }

  statements
}

// Gives the statement its recaps and its causes. The result is where those end, counting any causes
// that are left out, so that they don't become statements of their own. It's none if the
// statement still has no move to check.
fn Passage.read_on(self, edit statement: Statement, clause: Clause, measure: Measure) -> Int? {
  left_out = join_recaps(edit statement, @recaps, clause, measure, @tokens, @text)

  // A loss worsens by growing, but its causes may be worded by what they took from profit.
  is_two_faced = measure.is_loss and statement.words.all(word => word.has_merit())
  move = if is_two_faced { none } else { statement.direction() }
  told = with_recaps(clause, statement, @tokens)
  if causes_before(left_out, told, move, @tokens, @text) is some(causes) {
    statement.explain(causes)
  }

  // A cause may be the only figure with a scale word, so this comes after them.
  statement.drop_moves_per_share(@tokens)
  if not statement.says_enough() { return none }
  unread = if left_out is none { none } else { causes_after(told, move, @tokens, @text) }
  max(statement.span.end, unread?.span.end else 0)
}

// If a statement has figures in later sentences, its causes come after those.
fn with_recaps(clause: Clause, statement: Statement, tokens: [Token]) -> Clause {
  end = tokens[clause.next - 1].span.end
  if statement.figures().all(((_, figure)) => figure.span.start < end) { return clause }
  Clause { ..clause, next: tokens.partition_point(token => token.span.start < statement.span.end) }
}

// The sentence that's `left_out` ends the list. If there's more after that, such as an offset, it
// may belong to either.
fn causes_before(
  left_out: Span?,
  clause: Clause,
  move: Direction?,
  tokens: [Token],
  text: Str,
) -> Causes? {
  sentence = left_out else return causes_after(clause, move, tokens, text)
  kept = tokens[..tokens.partition_point(token => token.span.start < sentence.start)]
  var causes = try causes_after(clause, move, kept, text)
  has_bullets = kept[clause.next..].any(token => token.meaning is :bullet)
  may_resume = sentences_of(
    tokens[tokens.partition_point(token => token.span.start < sentence.end)..]
  ).any(later => has_bullets or later[0].meaning is not :bullet)
  is_cut_short = kept.all(token => token.span.start < causes.span.end or token.meaning is :stop)
  if may_resume and is_cut_short { causes.is_complete = false }
  causes
}
