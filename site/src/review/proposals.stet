// Thinks of ways to mend a statement. It needn't be right, since fixes.stet tries each one.
import ../arithmetic/rounded { max_percent }
import ../reading/clauses { Word }
import ../reading/figure { Figure }
import ../reading/span { Span }
import ../reading/statement { Role }
import ./check { Check }
import ./fitting { fitting_value }
import ./replacement { Replacement, replacing }
import ./writing { Style, style_of }

// What the analyst says was wrong, by choosing the proposal.
pub type Suspect =
  | figure(Role)
  | word
  | order
  | unit
  | missing_cause
  | wording
  | count
  | vast_percent

// `struck` and `offered` are the gist of the replacement, to show on its button.
pub data Proposal { suspect: Suspect, replacement: Replacement, struck: Text, offered: Text }

pub fn Proposal.new(suspect: Suspect, replacement: Replacement) -> Proposal {
  Proposal { suspect, replacement, struck: replacement.before, offered: replacement.after }
}

// The likeliest come first.
pub fn proposals_for(check: Check, text: Str) -> List<Proposal> {
  statement = check.statement
  statement.words.filter_map(word => opposite_word(word, text))
    + [swapped_levels(check, text), other_unit(check, text), in_words(check, text)].filter_map(
      proposal => proposal
    )
    + statement.figures()
      .sorted_by(((role, _)) => role is :start | :end)
      .flat_map(((role, figure)) => refitted(check, role, figure, text))
}

fn opposite_word(word: Word, text: Str) -> Proposal? {
  var opposite = word.wording.opposite
  if opposite == "" { return none }
  if text[word.span.start] is 'A'..='Z' {
    opposite = "{opposite[..1].upper_ascii()}{opposite[1..]}"
  }

  // "An increase" becomes "a decrease".
  for article in [" a ", " an ", "(a ", "(an "] {
    if text[..word.span.start].ends_with(article) {
      span = Span { ..word.span, start: word.span.start - article.size + 1 }
      return Proposal(
        :word,
        replacing(text, span, "{if opposite[0] is 'e' | 'i' { "an" } else { "a" }} {opposite}"),
      )
    }
  }

  Proposal(:word, replacing(text, word.span, opposite))
}

fn swapped_levels(check: Check, text: Str) -> Proposal? {
  (some(start), some(end)) = (check.statement.start, check.statement.end) else return none

  // Where they share a scale word, as in "from $4.6 to $4.1 million", it has to stay last.
  is_alike = start.scale == end.scale and start.sign == end.sign
  (first, second) = if is_alike { (start.digits, end.digits) } else { (start.span, end.span) }
  Proposal {
    suspect: :order,
    replacement: replacing(text, first, second.text_in(text))
      .and_also(replacing(text, second, first.text_in(text)), text),
    struck: "",
    offered: "from {end.span.text_in(text)} to {start.span.text_in(text)}",
  }
}

fn other_unit(check: Check, text: Str) -> Proposal? {
  (:flagged(problem) | :doubt(problem)) = check.outcome else return none
  suffix = match problem {
    :means_points => " percentage points"
    :means_percent => "%"
    else => return none
  }

  figure = check.statement.percent else try check.statement.change
  Proposal(
    :unit,
    replacing(
      text,
      figure.span,
      Style { ..style_of(figure, text), suffix, scale: :unit }.size(figure.value),
    ),
  )
}

// From almost nothing, the percentage that fits may be too large to write.
fn in_words(check: Check, text: Str) -> Proposal? {
  figure = try check.statement.percent
  if (try fitting_value(check, :percent)).written.abs() < max_percent { return none }
  Proposal(:vast_percent, replacing(text, figure.span, "many times over"))
}

// The second proposal is for when the figure's own sign is the mistake.
fn refitted(check: Check, role: Role, figure: Figure, text: Str) -> List<Proposal> {
  value = fitting_value(check, role) else return []
  style = style_of(figure, text)
  [style.size(value.written), style.signed(value.written)].map(
    after => Proposal(:figure(role), replacing(text, figure.span, after))
  )
}
