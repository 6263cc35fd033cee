// The words and signs that go around a number.
import ../arithmetic/rounded { Scale, max_amount, max_percent }

pub table Unit | largest: i128 {
  money        | max_amount
  count        | max_amount
  percent      | max_percent
  points       | max_percent
}

pub data Suffix { unit: Unit, scale: Scale = :unit, currency: Text = "" }

// Each row has a meaning, and then its spellings with commas between them.
pub fn by_spelling<T: Copy>(rows: [(T, Str)]) -> Map<Text, T> {
  var meanings = Map<Text, T>()
  for (meaning, spellings) in rows {
    for spelling in spellings.split(',') { meanings[spelling.trim()] = meaning }
  }

  meanings
}

pub fn word_set(words: Str) -> Set<Text> { Set.of(words.words().map(word => Text(word))) }

pub const currencies = by_spelling<Text>([
  ("$", "$, us $, usd, usd $"),
  ("€", "€, eur"),
  ("£", "£, gbp"),
  ("¥", "¥, jpy"),
  ("₹", "₹, inr"),
  ("CAD", "c $, cad"),
  ("AUD", "au $, aud"),
  ("HKD", "hk $, hkd"),
  ("CHF", "chf"),
  ("CNY", "cny, rmb"),
  ("SEK", "sek"),
])

pub const scales = by_spelling<Scale>([
  (:thousand, "thousand, thousands, k"),
  (:million, "million, millions, m, mm, mn, mln, mil, mio"),
  (:billion, "billion, billions, b, bn, bln, bil"),
  (:trillion, "trillion, trillions, t, tn, trn"),
])

pub const suffixes = by_spelling<Suffix>([
  (Suffix { unit: :percent }, "%, percent, per cent, pct"),
  (
    Suffix { unit: :points },
    "percentage points, percentage point, % points, points, point, pts, pt, pp, ppt, ppts",
  ),
  (Suffix { unit: :points }, "% point, % pts, % pt, % - points, percent points, percent point"),
  (Suffix { unit: :points, scale: :hundredth }, "basis points, basis point, bps, bp"),
  (Suffix { unit: :money, scale: :hundredth }, "cents, cent, ¢, pence, p"),
  (Suffix { unit: :money, currency: "$" }, "dollars, usd"),
  (Suffix { unit: :money, currency: "€" }, "euros, eur"),
  (Suffix { unit: :money, currency: "£" }, "pounds, gbp"),
  (Suffix { unit: :count, currency: "×" }, "x, ×, times"),
])

pub const number_words: List<Text> = [
  "zero", "one", "two", "three", "four", "five", "six", "seven", "eight", "nine", "ten", "eleven",
  "twelve",
]
