// Works out what kind of thing a clause is about, from one deciding word of its subject.
import ../arithmetic/facts { Direction }
import ./abbreviations { is_initial }
import ./clauses { Clause, is_break, is_pause }
import ./periods { hints_at_period, is_within_period }
import ./pieces { pieces_of }
import ./tokens { Token, meaning_at }
import ./units { by_spelling }

// `better` is the way that it moves when it improves, if that's known. One that `is_loss` is below
// zero even where its figures have no sign. One that `is_cost` may be written as a negative. A
// subject `names_loss` even if that isn't its deciding word, as in "Losses caused by storms". One
// that `may_be_cost` names a cost, but has no deciding word to say that it is one.
pub data Measure {
  subject: List<Token> = [],
  better: Direction? = none,
  is_loss: Bool = false,
  is_cost: Bool = false,
  is_revenue: Bool = false,
  names_loss: Bool = false,
  may_be_cost: Bool = false,
}

const loss = Measure { better: :fall, is_loss: true }

const measures = by_spelling<Measure>([
  (Measure { better: :rise, is_revenue: true }, "revenue, revenues, sale, sales"),
  (Measure { better: :rise }, "profit, profits, income, incomes"),
  (Measure { better: :rise }, "earning, earnings, ebitda, ebitdas, eps, margin, margins"),
  (Measure { better: :fall, is_cost: true }, "cost, costs, expense, expenses"),
  (Measure { better: :fall }, "debt, debts, churn, churns"),
  (loss, "loss, losses, loss margin, loss margins"),
])

// There's one for each clause.
pub fn measures_of(clauses: [Clause], tokens: [Token], text: Str) -> List<Measure> {
  var found = List<Measure>(), first = 0
  for clause in clauses {
    // This may be only the start of a subject, as in "Sales growth from tea, cake and jam".
    if not clause.has_figure and clause.words.all(word => word.wording.form == :noun) {
      found.push(Measure {})
      continue
    }

    if clause.shares_subject(tokens) {
      // In "Net loss narrowed to $(2)m, up from $(3)m", only the verb goes by size.
      shared = found[found.size - 1]
      has_only_verbs = clause.words.all(word => word.wording.form == :verb)
      found.push(Measure { ..shared, names_loss: shared.names_loss and has_only_verbs })
    } else {
      found.push(measure_of(clause, first, tokens, text))
    }

    first = clause.next
  }

  found
}

// A word such as "including" starts a clause, so the subject may begin as far back as `first`.
pub fn measure_of(clause: Clause, first: Int, tokens: [Token], text: Str) -> Measure {
  figures = [clause.start, clause.end].filter_map(level => level?.figure) + clause.changes
  starts = figures.map(figure => figure.span.start) + clause.words.map(word => word.span.start)
  next = first
    + (tokens[first..clause.next].find_where(token => starts.has(token.span.start))
      else return Measure {})
  if tokens[next].is_verb() and has_object(tokens[next + 1..], text) { return Measure {} }
  subject = subject_in(outside_brackets(tokens[first..next]), text)
  name = name_in(subject, text)
  measure = if links_two_things(name, text) {
    Measure { may_be_cost: subject.any(token => is_cost_word(token, text)) }
  } else {
    measure_named(name, text) else Measure {}
  }

  says_cash_used = subject.map(token => token.text).join(" ").contains("cash used")
  Measure {
    ..measure,
    subject,
    is_cost: measure.is_cost or says_cash_used,
    names_loss: names_a_loss(subject) and is_one_name(subject, measure),
  }
}

// A subject up to a word such as "of", or up to the owners that a loss is attributable to.
fn name_in(subject: [Token], text: Str) -> List<Token> {
  for at, token in subject {
    is_owner = token.text == "attributable" and meaning_at(subject, at - 1) is :loss
    if is_owner or ends_name(token, text) { return subject[..at] }
  }

  subject
}

// As in "debt to EBITDA", "return on sales" and "costs associated with the merger". A "to" at
// either end is only left over, from "Due to" or "We expect costs to".
fn links_two_things(name: [Token], text: Str) -> Bool {
  for at, token in name {
    has_link =
      token.span.text_in(text).lower_ascii().words().any(word => word is "to" | "on" | "with")
    is_left_over = token.text == "to" and (at == 0 or at == name.size - 1)
    if has_link and not (is_left_over or is_joined(token, text) or is_within_period(name, at)) {
      return true
    }
  }

  false
}

fn is_cost_word(token: Token, text: Str) -> Bool {
  measures.get(token.text)?.is_cost == some(true) and not is_joined(token, text)
}

// A loss may have a comma after its name, as in "before interest, tax and fees" or "attributable
// to Acme, Inc.". "Losses mounted, and cash flow" and "Losses caused cash flow" lead to something
// else.
fn is_one_name(subject: [Token], measure: Measure) -> Bool {
  for at, token in subject {
    is_verb = is_break(token.meaning) and token.text.ends_with("ed")
    if is_verb and meaning_at(subject, at + 1) is not :by { return false }
  }

  // The comma in "June 30, 2026" parts nothing.
  comma = List
      .filled_by(subject.size, at => Int(at))
      .first_where(at => subject[at].meaning is :comma and not is_within_period(subject, at))
    else return true
  is_list = (subject[comma..].find_where(token => token.meaning is :joiner) else 0) > 1
  measure.is_loss and (is_list or subject[..comma].any(token => token.text == "attributable"))
}

// In "Net (loss) income" and "loss/income", the word only says what brackets on a figure mean.
pub fn names_a_loss(subject: [Token]) -> Bool {
  at = subject.find_where(token => token.meaning is :loss | :profit) else return false
  subject[at].meaning is :loss
    and subject.get(at - 1)?.text is not some("(" | "/")
    and subject.get(at + 1)?.text is not some("/")
}

// Whether the name has the subject's deciding word, and no word that the subject lacks. The subject
// as it's `written` may have more, in brackets.
pub fn is_same_thing(name: [Token], measure: Measure, written: Str, text: Str) -> Bool {
  deciding = deciding_word(outside_brackets(name), text) else return false
  known = singular_words(written) + measure.subject.flat_map(token => words_in(token, text))
  deciding_word(measure.subject, text) == some(deciding)
    and name
      .flat_map(token => words_in(token, text))
      .all(word => word is "the" | "our" or known.has(word))
}

fn deciding_word(subject: [Token], text: Str) -> Text? {
  name = name_in(subject, text)
  if links_two_things(name, text) { return none }
  singular_words(name[try deciding_position(name, text)].span.text_in(text)).join(" ")
}

// They're in the singular. A letter of initials would be taken for a word if it were read by
// itself.
pub fn words_in(token: Token, text: Str) -> List<Text> {
  if is_initial(token.text) { [token.text] } else { singular_words(token.span.text_in(text)) }
}

pub fn singular_words(phrase: Str) -> List<Text> {
  pieces_of(phrase).filter(piece => piece.kind != :mark).map(piece => singular(piece.text))
}

pub fn singular(word: Str) -> Text {
  for (plural, ending) in [("ies", "y"), ("sses", "ss"), ("xes", "x"), ("ss", "ss"), ("s", "")] {
    if word.strip_suffix(plural) is some(stem) { return "{stem}{ending}" }
  }

  word
}

pub fn is_measure_word(token: Token) -> Bool { measures.has(token.text) }

// The last word says nothing of "revenue less costs", and "debt-to-EBITDA" is all one word.
fn deciding_position(name: [Token], text: Str) -> Int? {
  last = try name.find_last_where(is_noun)
  if name[..last].any(token => is_break(token.meaning)) or is_joined(name[last], text) {
    none
  } else {
    last
  }
}

fn measure_named(name: [Token], text: Str) -> Measure? {
  last = try deciding_position(name, text)
  word = name[last].span.text_in(text).lower_ascii()
  before = name.get(last - 1)?.text else ""
  measure = measures.get("{before} {word}") else try measures.get(word)
  if name.all(token => token.text != "negative") { return measure }
  if measure.better == some(:rise) { loss } else { none }
}

// The deciding word comes before any of these, as in "cost of sales".
fn ends_name(token: Token, text: Str) -> Bool {
  token.text is "as" | "of" | "for" | "in" | "from" | "per" | "before" | "after" | "excluding"
    and not is_joined(token, text)
}

// As in "after-tax" and "cost/income", but not "(loss)/income".
fn is_joined(token: Token, text: Str) -> Bool {
  before = text[..token.span.start]
  text[token.span.end..].starts_with("-")
    or before.ends_with("-")
    or (before.ends_with("/") and not before.ends_with(")/"))
}

// Whether a name could end with this, as it can't with the "net" in "expense, net".
pub fn is_noun(token: Token) -> Bool {
  token.meaning is :other | :loss | :profit | :direction(_) | :basis(:plan)
    and token.text[0] is 'a'..='z'
    and not token.text.ends_with("ly")
    and token.text is not "has" | "have" | "had" | "also" | "again" | "now" | "then" | "somewhat"
      | "overall"
}

// Whether this begins a phrase about the move, such as "in Q3" or "despite higher costs".
pub fn is_preposition(token: Token, text: Str) -> Bool {
  if is_joined(token, text) { return false }
  ends_name(token, text)
    or token.meaning is :to | :by | :versus | :because | :including | :offset
    or token.text is "on" | "with" | "during" | "over" | "since" | "across" | "amid" | "following"
      | "given" | "within" | "unlike" | "turning" | "looking"
}

// In "Lower costs improved margin to 42%", it isn't the subject that moved.
fn has_object(after_verb: [Token], text: Str) -> Bool {
  next = after_verb.first_where(token => token.meaning is not :filler | :basis(_)) else return false
  is_noun(next) and not is_preposition(next, text) and next.text is not "this" | "back" | "little"
}

// If a bracket is still open at the end, the clause is inside it, and so is its subject.
pub fn outside_brackets(tokens: [Token]) -> List<Token> {
  var kept = List<Token>(), openings = List<Int>()
  for token in tokens {
    match token.text {
      "(" | "[" => openings.push(kept.size)
      ")" | "]" => if openings.pop() is some(opening) { kept.truncate(opening) }
      else => kept.push(token)
    }
  }

  kept[(openings.last() else 0)..]
}

// Finds the subject among all that leads up to a clause's first word or figure.
fn subject_in(lead: [Token], text: Str) -> List<Token> {
  last = lead.find_last_where(is_noun) else return []
  first = lead[..last].find_last_where(starts_afresh).map(at => at + 1) else 0
  without_parenthetical(without_opening(beside_was(lead[first..]), text))
}

// As in "Sales lagged, but margin" and "Lower cost of sales lifted margin".
fn starts_afresh(token: Token) -> Bool {
  token.meaning is :stop | :bullet | :semicolon | :contrast
    or token.text == ":"
    or (token.meaning is :side_clause
      and token.text is not "as" | "with" | "after" | "excluding" | "which" | "that" | "where")
}

// The subject comes before "was a loss of", but after "Sales were strong and".
fn beside_was(lead: [Token]) -> List<Token> {
  was = lead.find_last_where(token => token.meaning is :was) else return lead
  if lead[was..].find_where(is_pause) is some(pause) { return lead[was + pause..] }
  earlier = lead[..was].find_last_where(token => token.meaning is :was) else return lead[..was]
  pause = lead[earlier..was].find_where(is_pause) else return []
  lead[earlier + pause..was]
}

// Leaves out "and", "In Q3," and the like.
fn without_opening(lead: [Token], text: Str) -> List<Token> {
  last = lead.find_last_where(is_noun) else return []
  var first = 0
  while first < last {
    opening = lead[first]
    comma = lead[first..last].find_where(token => token.meaning is :comma)
    if is_preposition(opening, text) and comma is some(length) {
      first += length
    } else if opening.meaning is :comma | :joiner | :partly or opening.text is "as" | "with" {
      first += 1
    } else if is_preposition(opening, text) {
      // With no comma after "Due to sales in Europe", there's no telling where the subject begins.
      rest = lead[first + 1..]
      name_end = rest.find_where(token => ends_name(token, text)) else return rest
      return if rest[..name_end].any(hints_at_period) { rest } else { [] }
    } else {
      break
    }
  }

  lead[first..]
}

// As in "Churn, a drag on revenue, improved".
fn without_parenthetical(subject: [Token]) -> List<Token> {
  closing = subject.find_last_where(token => token.meaning is :comma) else return subject
  if subject[closing..].any(token => is_noun(token) or token.text is "net" | "which") {
    return subject
  }

  opening = subject[..closing].find_last_where(token => token.meaning is :comma)
  subject[..opening else subject.size]
}
