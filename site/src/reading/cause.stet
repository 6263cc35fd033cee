// Reads one item in a list of causes, such as "$0.3m from pricing".
import ../arithmetic/facts { Direction }
import ./figure { Figure }
import ./tokens { Token, meaning_at }

// "$0.2m of lower costs" adds to a rise in profit, and "$0.2m of lower sales" takes from it. The
// page doesn't know the business, so such a cause may count `either` way.
pub type Effect = with_move | against_move | either

pub data Cause { figure: Figure, label: Text, effect: Effect }

const two_edged_words = """
  cost costs expense expenses charge charges savings saved cut reduced less headwind headwinds
  tailwind tailwinds drag benefit gain favorable favourable unfavorable unfavourable adverse churn lost
  hit impact
  """

// It's none unless the item has just one figure that could be its share of the move.
pub fn cause_in(item: [Token], move: Direction?, is_offset: Bool, text: Str) -> Cause? {
  [at] = share_positions(item) else return none
  :figure(figure) = item[at].meaning else return none
  is_plain_offset = is_offset and not item.any(token => token.text == "less")
  Cause {
    // "Offset by $(2)m" goes against the move, even if that's a fall.
    figure: if is_plain_offset { Figure { ..figure, sign: :unsigned } } else { figure },
    label: label_of(item, at, text),
    effect: if is_plain_offset { :against_move } else { effect_of(item, move) },
  }
}

pub fn share_positions(item: [Token]) -> List<Int> {
  List.filled_by(item.size, at => Int(at)).filter(at => could_be_share(item, at))
}

// "20% growth in cloud" and "3 new stores" aren't shares of anything.
fn could_be_share(item: [Token], at: Int) -> Bool {
  :figure(figure) = item[at].meaning else return false
  before = meaning_at(item, at - 1)
  if before is :to | :from | :versus | :was or item.get(at + 1)?.text == "per" { return false }
  figure.unit is :money | :points
    or before is :contributed | :subtracted
    or (meaning_at(item, at + 1) is :from and before is not :direction(_) | :by)
}

// "Cloud revenue of $2m" may be what that revenue came to, and not how much it moved.
pub fn may_be_level(item: [Token]) -> Bool {
  item.any(token => token.text is "revenue" | "revenues" | "sales" or token.meaning is :profit)
    and item.all(token => token.meaning is not :direction(_) | :contributed | :subtracted | :from)
}

// The figure in "the $10m loan", "buying Acme for $20m" or "$10m of new debt" is that thing's size,
// and not its effect.
pub fn may_be_size(item: [Token]) -> Bool {
  [at] = share_positions(item) else return false
  item.get(at - 1)?.text == "for"
    or (item.get(at + 1) is some(next) and (is_naming(next) or next.meaning is :direction(_)))
    or (meaning_at(item, at + 1) is :of and item[at..].any(is_balance))
}

fn is_balance(token: Token) -> Bool {
  token.text is "debt" | "loans" | "borrowings" | "notes" | "bonds" | "deposits" | "assets"
    | "equipment" | "investments" | "capex"
}

fn effect_of(item: [Token], move: Direction?) -> Effect {
  if item.any(token => two_edged_words.words().any(word => word == token.text)) { return :either }
  if move is some(:rise) and item.any(token => token.meaning is :subtracted) {
    return :against_move
  }

  if item.any(token => lean_of(token) is some(lean) and some(lean) != move) {
    :either
  } else {
    :with_move
  }
}

fn lean_of(token: Token) -> Direction? {
  match token.meaning {
    :direction(wording) => wording.direction
    :subtracted | :loss => :fall
    :contributed if token.text.starts_with("add") => :rise
    else => none
  }
}

// The words before the figure, as in "Pricing added $0.3m", or else those after it.
fn label_of(item: [Token], at: Int, text: Str) -> Text {
  name_in(item[..at], text) else name_in(item[at + 1..], text) else "unnamed"
}

fn name_in(tokens: [Token], text: Str) -> Text? {
  last = try tokens.last_where(is_naming)
  first = try tokens.first_where(token => is_naming(token) or token.meaning is :direction(_))
  first.span.through(last.span).text_in(text)
}

pub fn is_naming(token: Token) -> Bool {
  token.meaning is :other | :loss | :profit | :basis(:adjusted)
    and token.text is not "(" | ")" | "-" | "*" | "in" | "on" | "this" | "these" | "first"
      | "second" | "third" | "finally"
}
