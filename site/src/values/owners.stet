// Tells the whole business's profits and margins from a part's, or someone else's. Any word that
// isn't known to mean the whole may name a part, since a lost check is better than a wrong figure.
import ../reading/clauses { is_pause }
import ../reading/measure { singular }
import ../reading/periods { is_period_word }
import ../reading/tokens { Token, meaning_at }
import ../reading/units { word_set }
import ./margins { is_margin_word, is_profit_or_margin }
import ./names { is_past }

// In the singular, "company's" has lost its "s".
const company_words = word_set("company company' group group' consolidated")

const idle_words = word_set("""
  the our a an total net overall record reported whole higher lower * # ( ) /
  also again now then still actually ultimately broadly virtually therefore
  or representing equal equivalent giving yielding generating producing delivering
  """)

const irregular_verbs = word_set("has have had saw made came gave held stood stands remains")

const prepositions = word_set("of in for from to at on by into within across outside through")

fn names_nothing(word: Str) -> Bool {
  idle_words.has(word) or company_words.has(word) or prepositions.has(word)
}

// As in "group revenue", but not "the Retail group's revenue".
pub fn names_company(name: Str) -> Bool { company_words.has(name.cut(' ').0) }

pub fn may_name_part(token: Token) -> Bool {
  not names_nothing(singular(token.text)) and not is_period_word(token)
}

// A profit or a margin with no part's name, such as "profit before interest and tax".
pub fn is_whole_profit(name: Str) -> Bool {
  words = name.words().list()
  end = words.find_where(word => word is "before" | "after" | "attributable") else words.size
  is_profit_or_margin(words[..end].join(" "))
    and words[..end].all(word => names_nothing(word) or is_kind(word))
    and not words[end..].any(word => word is "in" | "for" | "at" | "from")
}

pub fn is_kind(word: Str) -> Bool {
  (is_margin_word(word) and word != "segment")
    or word is "margin" | "interest" | "comprehensive" | "activity"
}

// As in "Cloud revenue", "Sales in Europe" and "Retail reported sales of", but not "Cost of sales"
// or "We reported sales of".
pub fn opens_with_part(words: [Token]) -> Bool {
  at = words.find_where(is_revenue) else return false
  lead = words[..at]
  if not leads_straight_on(lead) { return false }
  last = lead.last_where(word => may_name_part(word) or prepositions.has(word.text))
  if last is some(word) and not is_pause(word) { return may_name_part(word) }

  next = at + if words.get(at + 1)?.text is some("generated" | "derived") { 2 } else { 1 }
  after = words[next..name_end(words, next)]
  after is [link, ..]
    and (prepositions.has(link.text) or link.text is "(" | "abroad" | "overseas")
    and after.any(may_name_part)
}

// "Sales and marketing" is one token.
pub fn is_revenue(token: Token) -> Bool {
  token.text is "revenue" | "revenues" | "sale" | "sales"
    and token.span.end - token.span.start == token.text.size
}

// Whether these words could begin the name of a part's revenue, or say that a part had it.
fn leads_straight_on(lead: [Token]) -> Bool {
  for at, word in lead {
    is_cost = singular(word.text) == "cost" and meaning_at(lead, at + 1) is :of
    is_amount = word.meaning is :figure(figure) and figure.unit != :count
    if is_cost or is_amount or word.meaning is :was | :versus or word.text == "we" { return false }
    if is_verb_at(lead, at) {
      is_ours = lead[..at].all(it => not may_name_part(it) or is_kind(singular(it.text)))
      is_clause = lead[at..].any(it => is_pause(it) or prepositions.has(it.text))
      if is_ours or is_clause { return false }
    }
  }

  true
}

// Where the name that goes on at this word ends.
pub fn name_end(words: [Token], first: Int) -> Int {
  for at in first..words.size {
    word = words[at]
    if is_pause(word) or word.meaning is :figure(_) | :versus or is_verb_at(words, at) { return at }
    if word.meaning is :direction(_) and may_name_part(word) and not is_led_into(words, at) {
      return at
    }
  }

  words.size
}

// The first word of "Advanced Materials" or "managed services" is no verb where a name has to
// begin.
pub fn is_verb_at(words: [Token], at: Int) -> Bool {
  word = words[at]
  if word.meaning is :was or irregular_verbs.has(word.text) { return true }
  not is_led_into(words, at)
    and (word.is_verb() or (is_past(word) and (word.text == "reported" or not is_kind(word.text))))
}

fn is_led_into(words: [Token], at: Int) -> Bool {
  before = words.get(at - 1) else return true
  before.text is "the" | "our" | "total" | "net" or prepositions.has(before.text)
}
