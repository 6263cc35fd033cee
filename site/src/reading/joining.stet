// Joins a statement to the recaps after it, as far as they're about it.
import ../arithmetic/facts { Direction }
import ./clauses { Clause, Word }
import ./figure { Figure }
import ./measure { Measure, is_same_thing }
import ./moves { statement_of }
import ./recap { Recap }
import ./recaps { PlacedRecap }
import ./rivals { has_rival }
import ./span { Span }
import ./statement { Statement }
import ./tokens { Token }

// Gives the statement the next sentence's word and figures, if they can only be about it, and so on
// in turn. The result is the first sentence that's about something else, where the statement's
// causes have to stop.
pub fn join_recaps(
  edit statement: Statement,
  recaps: [PlacedRecap],
  clause: Clause,
  measure: Measure,
  tokens: [Token],
  text: Str,
) -> Span? {
  var last = tokens[clause.next - 1].span, joined = List<Recap>()
  for PlacedRecap { recap, span, before } in recaps {
    if span.start < last.end { continue }

    // A sentence with a figure is checked alone if it doesn't join, and isn't left out.
    has_figure = not recap.figures.is_empty()
    if not recap.name.is_empty()
        and not is_same_thing(recap.name, measure, statement.subject, text) {
      if has_figure { continue }
      return span
    }

    word = recap.word else continue
    recapped = statement_of(clause, measure, tokens, text, recaps: copy joined + [recap])
      else panic("it has the same figures")
    is_next = before[0].span.start <= last.start
    if is_next
        and not recap.is_vague
        and is_only_move(statement, before, has_figure)
        and (not has_figure or has_every_figure(recapped, statement, recap, tokens)) {
      statement = Statement { ..recapped, subject: statement.subject }
      joined.push(recap)
      if has_figure { last = span }
    } else if not has_figure
        and (goes_against(word, clause) or last_word_goes_against(recapped, statement)) {
      return span
    }
  }

  none
}

// "Revenue was $4.6m" is no move, unless the next sentence `gives_figure` for one.
fn is_only_move(statement: Statement, sentence: [Token], gives_figure: Bool) -> Bool {
  var move = statement
  move.drop_moves_per_share(sentence)
  (move.says_enough() or (gives_figure and move.end is not none)) and not has_rival(move, sentence)
}

// A figure in another unit or currency finds no part, or takes one from another figure.
fn has_every_figure(
  recapped: Statement,
  statement: Statement,
  recap: Recap,
  tokens: [Token],
) -> Bool {
  var move = recapped
  move.drop_moves_per_share(tokens)
  move.figures().size == statement.figures().size + recap.figures.size
}

// "Improved" and "The deterioration" disagree even if there's no telling which way is better.
fn goes_against(word: Word, clause: Clause) -> Bool {
  clause.words.any(
    own => (own.wording.direction, word.wording.direction) is (some(:rise), some(:fall))
        | (some(:fall), some(:rise))
      or (own.has_merit() and word.has_merit() and own.wording.merit != word.wording.merit)
  )
}

// Whether the recap's word goes against what the statement says without it, as that's written.
fn last_word_goes_against(recapped: Statement, statement: Statement) -> Bool {
  said = recapped.words[recapped.words.size - 1].wording.direction else return false
  [statement.direction(), way_of_figures(recapped)].any(way => way is some(other) and other != said)
}

fn way_of_figures(statement: Statement) -> Direction? {
  if (statement.start, statement.end) is (some(start), some(end)) {
    move = with_sign(end) - with_sign(start)
    return if move > 0 { :rise } else if move < 0 { :fall } else { none }
  }

  if statement.has_negative_costs { return none }
  signs = [statement.change, statement.percent].filter_map(figure => figure?.sign)
  if signs.has(:minus) { :fall } else if signs.has(:plus) { :rise } else { none }
}

fn with_sign(figure: Figure) -> i128 {
  if figure.sign == :minus { -figure.value } else { figure.value }
}
