// Knows the words for a period of time.
import ./cause { is_naming }
import ./tokens { Token, calendar_words, meaning_at, months }
import ./units { number_words, word_set }

// Whether these begin with a period, as in "the same quarter last year", and not with a name that
// only has one in it, as in "the 2025 peer group".
pub fn begins_with_period(tokens: [Token]) -> Bool {
  next = tokens.find_where(token => not is_period_word(token) and not may_qualify_period(token))
    else tokens.size
  goes_on = tokens.get(next) is some(after)
    and is_naming(after)
    and after.text is not "ended" | "ending" | "then" | "before" | "ago" | "amid" | "following"
      | "given"
  tokens[..next].any(is_period_word) and not goes_on
}

// As the middle word is in "year to date", "month on month" and "January to March".
pub fn is_within_period(tokens: [Token], at: Int) -> Bool {
  if is_period_word(tokens[at]) { return true }
  (some(before), some(after)) = (tokens.get(at - 1), tokens.get(at + 1)) else return false
  is_period_word(before) and (is_period_word(after) or after.text == "date")
}

// Whether this only leads to a date or stands inside one, as in "as of June 30, 2026" and "on 30
// June". Anywhere else, "as", "on" and a comma may begin another thought.
pub fn is_part_of_date(tokens: [Token], at: Int) -> Bool {
  rest = tokens[at + 1..]
  match tokens[at].text {
    "as" => meaning_at(rest, 0) is :of or rest.first()?.text == "at"
    "on" => has_month(rest[..min(5, rest.size)]) and begins_with_period(rest)
    "," => rest.first() is some(next) and is_year(next) and has_its_year(tokens, at)
    else => false
  }
}

// With no day, the year may begin a name, as in "…in June, 2027 guidance rose".
fn has_its_year(tokens: [Token], comma: Int) -> Bool {
  date = tokens[max(comma - 4, 0)..comma]
  has_day = date.any(token => not token.is_figure() and token.text.to_int() is some(1..=31))
  has_month(date) and (has_day or meaning_at(tokens, comma + 2) is :from | :to | :comma | :versus)
}

fn has_month(tokens: [Token]) -> Bool { tokens.any(token => months.has(token.text)) }

fn is_year(token: Token) -> Bool {
  not token.is_figure() and token.text.size == 4 and token.text.to_int() is not none
}

// As in "June", "last year", "2025" and "FY25".
pub fn is_period_word(token: Token) -> Bool {
  is_code = not token.is_figure()
    and token.text.bytes.any(byte => byte.is_digit())
    and token.text.bytes.all(byte => byte.is_digit() or byte is 'q' | 'h' | 'f' | 'c' | 'y')
  is_code
    or token.meaning is :basis(:year | :quarter)
    or token.text is "period" | "periods" | "half" | "day" | "days" | "season" | "ytd"
    or calendar_words.has(token.text)
}

// A rougher test than `is_period_word`, for an opening with no comma such as "In Q3 sales". It
// takes any word with a digit in it, but no month.
pub fn hints_at_period(token: Token) -> Bool {
  token.text is "quarter" | "half" | "year" or token.text.bytes.any(byte => byte.is_digit())
}

const period_qualifiers = word_set("""
  same like comparable corresponding equivalent respective linked prior previous preceding earlier
  past last trailing this current latest first second third fourth st nd rd th final full whole all
  end fiscal financial calendar fy / - '
  """)

pub fn may_qualify_period(token: Token) -> Bool {
  token.meaning is :filler | :of | :figure(_)
    or number_words.has(token.text)
    or period_qualifiers.has(token.text)
}
