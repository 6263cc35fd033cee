// Knows which profit a margin is of. Names here are in the singular, as a `Name` has them.
import ../reading/measure { singular, singular_words }
import ../reading/units { word_set }

pub const revenue_names: List<Text> = ["revenue", "net revenue", "net sale", "sale"]

const profit_words: List<Text> = ["profit", "income", "earning", "loss"]

// These are profits with no such word after them.
const short_profits = word_set("ebitda ebit ebita ebitdar ebt pbt nopat contribution flow fcf")

// These say which profit it is. With another word, as in "cloud gross margin" or "net interest
// margin", the base may not be the section's revenue.
const kinds = singular_set("""
  gross operating net adjusted adj underlying core normalized normalised reported statutory gaap non
  ifrs pre pretax after before post tax taxe trading segment group consolidated company free cash from
  operation continuing
  """)

fn singular_set(words: Str) -> Set<Text> { Set.of(words.words().map(word => singular(word))) }

pub fn is_margin_word(word: Str) -> Bool {
  kinds.has(word) or short_profits.has(word) or profit_words.has(word)
}

// As "operating income" and "profit before tax" are, but not "income tax".
pub fn is_profit(name: Str) -> Bool {
  head = name.cut_text(" before ").0.cut_text(" after ").0.cut_text(" from ").0
  last = head.words().list().last() else return false
  profit_words.has(last) or (short_profits.has(last) and (last != "flow" or head.contains("cash")))
}

// These are lines on the way to a profit.
const items: List<Text> = [
  "interest income", "other income", "finance income", "investment income", "impairment loss",
  "credit loss", "exchange loss", "loss on",
]

// This goes for "gross profit in Europe" too, but not for "interest income".
pub fn is_profit_or_margin(name: Str) -> Bool {
  words = name.words().list()
  end = words.find_where(word => word is "in" | "for" | "of" | "at" | "on" | "attributable")
    else words.size
  head = words[..end].join(" ")
  (is_profit(head) or head.ends_with("margin")) and not items.any(item => name.contains(item))
}

pub fn is_of_whole(name: Str) -> Bool { name.words().all(word => is_margin_word(word)) }

// The profits that a "gross" or an "ebitda" margin may be of, with the likeliest first.
pub fn profits_for(kind: Str) -> List<Text> {
  words = kind.words().list()
  is_named = words.last() is some(last) and profit_words.has(last)
  stem = words[..words.size - if is_named { 1 } else { 0 }].map(word => "{word} ").join("")
  var names: List<Text> = if is_profit(kind) { [kind] } else { [] }
  for word in profit_words {
    names.push("{stem}{word}")
    if stem == "operating " { names.push("{word} from operation") }
    if stem is "pretax " | "pre tax " { names.push("{word} before tax") }
  }

  names
}

// The profit of a margin as that's written, for the middle of a sentence: "Non-GAAP gross margin"
// has "non-GAAP gross profit".
pub fn profit_label(margin: Str) -> Text {
  written = margin[..margin.lower_ascii().cut_text("margin").0.size]
  kind = (written.strip_suffix("-") else written).words().list().map(in_mid_sentence).join(" ")
  if is_profit(singular_words(kind).join(" ")) { kind } else { "{kind} profit" }
}

fn in_mid_sentence(word: Str) -> Text {
  if word.bytes.get(1) is some('a'..='z') { "{word[..1].lower_ascii()}{word[1..]}" } else { word }
}

// The "gross" of "gross margin". A bare "margin" has no kind.
pub fn kind_of_margin(name: Str) -> Text? {
  kind = try name.strip_suffix(" margin")
  if is_of_whole(kind) { kind } else { none }
}
