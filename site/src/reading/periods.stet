// Knows the words for a period of time.
import ./cause { is_naming }
import ./tokens { Token, calendar_words }
import ./units { number_words, word_set }

// Whether these begin with a period, as in "the same quarter last year", and not with a name that
// only has one in it, as in "the 2025 peer group".
pub fn begins_with_period(tokens: [Token]) -> Bool {
  next = tokens.find_where(token => not is_period_word(token) and not may_qualify_period(token))
    else tokens.size
  goes_on = tokens.get(next) is some(after)
    and is_naming(after)
    and after.text is not "ended" | "ending" | "then" | "before" | "ago" | "amid" | "following"
      | "given"
  tokens[..next].any(is_period_word) and not goes_on
}

// As the middle word is in "year to date", "month on month" and "January to March".
pub fn is_within_period(tokens: [Token], at: Int) -> Bool {
  if is_period_word(tokens[at]) { return true }
  (some(before), some(after)) = (tokens.get(at - 1), tokens.get(at + 1)) else return false
  is_period_word(before) and (is_period_word(after) or after.text == "date")
}

// As in "June", "last year", "2025" and "FY25".
pub fn is_period_word(token: Token) -> Bool {
  is_code = not token.is_figure()
    and token.text.bytes.any(byte => byte.is_digit())
    and token.text.bytes.all(byte => byte.is_digit() or byte is 'q' | 'h' | 'f' | 'c' | 'y')
  is_code
    or token.meaning is :basis(:year | :quarter)
    or token.text is "period" | "periods" | "half" | "day" | "days" | "season" | "ytd"
    or calendar_words.has(token.text)
}

const period_qualifiers = word_set("""
  same like comparable corresponding equivalent respective linked prior previous preceding earlier
  past last trailing this current latest first second third fourth st nd rd th final full whole all
  end fiscal financial calendar fy / - '
  """)

pub fn may_qualify_period(token: Token) -> Bool {
  token.meaning is :filler | :of | :figure(_)
    or number_words.has(token.text)
    or period_qualifiers.has(token.text)
}
