// Looks past the words that say what kind of loss or profit a figure is.
import ./tokens { Token, meaning_at }
import ./units { word_set }

// The most words that a kind and its loss are taken to have.
const longest_name = 7

// These begin another phrase, as in "$4.6m before losses".
const links = word_set("""
  a an the in on for before during since across amid following given within without via ( [ / -
  """)

// A "loan loss reserve" is no loss, and "income tax" is no income.
const other_things = word_set("""
  reserve reserves provision provisions allowance allowances accrual contingency carryforward
  carryforwards carry ratio rate cover coverage tax taxes
  """)

const usual_kinds = word_set("""
  operating trading gross comprehensive consolidated adjusted statutory gaap non ebitda pre pretax post
  before after tax per basic diluted share
  """)

// The last word in "$2.0m loss" or "$2.0m net operating loss", for the figure at this position.
pub fn sign_word_after(tokens: [Token], figure: Int) -> Token? {
  if is_sign_word(tokens, figure + 1) { return tokens[figure + 1] }
  has_article = meaning_at(tokens, figure - 1) is :basis(_)
    or tokens.get(figure - 1)?.text is some("a" | "an" | "the")
  for at in figure + 1..min(figure + 1 + longest_name, tokens.size) {
    if names_result(tokens, at) {
      // With no article, it may be a new subject, as in "net loss fell" or "yet losses persisted".
      is_subject = meaning_at(tokens, at + 1) is :was | :of | :colon | :figure(_) | :direction(_)
        or (tokens[at].text == "losses" and not is_usual_kind(tokens[at - 1]))
      return if is_subject and not has_article { none } else { tokens[at] }
    }

    if not may_say_kind(tokens, at, has_article) { break }
  }

  none
}

fn may_say_kind(tokens: [Token], at: Int, has_article: Bool) -> Bool {
  word = tokens[at].text
  match (word, tokens.get(at + 1)?.text else "") {
    ("before" | "after", "tax") | ("a" | "/", "share") | ("to", "market" | "date") => true
    ("and", "diluted") => true
    ("(", "pre" | "pretax" | "after" | "net" | "per") => has_article
    // As in "…from $4.1m reducing losses".
    _ if word.ends_with("ing") and not has_article => word is "operating" | "trading" | "underlying"
    else => tokens[at].meaning is :other | :filler | :basis(_) and not links.has(word)
  }
}

// The "loss" in "was a loss per share of $0.20".
pub fn sign_word_before(tokens: [Token], figure: Int) -> Token? {
  for at in (try name_before(tokens, figure))..figure {
    if names_result(tokens, at) { return tokens[at] }
  }

  none
}

// Where "an operating loss of" begins. "From an impairment loss of" is likelier to give a cause
// than a start, so only the usual kinds count.
pub fn result_phrase_before(tokens: [Token], figure: Int) -> Int? {
  first = try name_before(tokens, figure)
  is_usual = tokens[first..figure - 1].all(
    token => token.meaning is :loss | :profit | :basis(_) or is_usual_kind(token)
  )

  // It may be another measure's in "leading to an operating loss of" or "against a gross profit
  // of".
  is_level = tokens[first - 1].text is "to" | "from"
    and not (tokens.get(first - 2)?.text else "").ends_with("ing")
  if is_usual and is_level and sign_word_before(tokens, figure) is not none { first } else { none }
}

fn is_usual_kind(token: Token) -> Bool { token.meaning is :filler or usual_kinds.has(token.text) }

// Where the name begins, in "was a loss from operations of $2.0m".
fn name_before(tokens: [Token], figure: Int) -> Int? {
  if meaning_at(tokens, figure - 1) is not :of { return none }
  for at in reverse max(figure - 3 - longest_name, 0)..figure - 1 {
    match tokens[at].meaning {
      :other | :filler | :basis(_) | :loss | :profit => continue
      :from if is_sign_word(tokens, at - 1) and meaning_at(tokens, at + 1) is :other => continue
      :to | :from | :versus | :was => return at + 1
      else => if not is_after_tax(tokens, at) { break }
    }
  }

  none
}

// As in "an after-tax loss" and "a loss after tax", where "after" gives no reason.
pub fn is_after_tax(tokens: [Token], at: Int) -> Bool {
  tokens[at].text == "after"
    and tokens.get(at + 1)?.text == "tax"
    and (is_sign_word(tokens, at - 1)
      or is_sign_word(tokens, at + 2)
      or is_sign_word(tokens, at + 3))
}

fn is_sign_word(tokens: [Token], at: Int) -> Bool { meaning_at(tokens, at) is :loss | :profit }

fn names_result(tokens: [Token], at: Int) -> Bool {
  is_sign_word(tokens, at)
    and tokens[at].text is not "negative" | "positive"
    and not other_things.has(tokens.get(at + 1)?.text else "")
}
