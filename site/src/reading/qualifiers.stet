// The words that make a figure only part of its measure, or another version of it.
import ./tokens { Token }

fn qualifies_any_figure(token: Token) -> Bool {
  token.meaning is :basis(:adjusted)
    or token.text is "per" | "excluding" | "excludes" | "excluded" | "restated"
}

// As in "The increase of 8% was adjusted for FX".
pub fn qualifies_move(token: Token) -> Bool {
  qualifies_any_figure(token) or token.text == "adjusted"
}

// "Adjusted" isn't one of these, since "adjusted EBITDA" is a measure with values of its own.
pub fn qualifies_value(token: Token) -> Bool {
  qualifies_any_figure(token)
    or token.text is "/" | "excl" | "ex" | "without" | "except" | "forma" | "basis" | "adjusting"
}
