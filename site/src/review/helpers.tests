// Helpers that the tests in this folder share. They read trailing zeros as the page does at first.
import ../reading/figure { Zeros }
import ./cards { Card, Tie, cards_in }
import ./check { Outcome, checks_in }
import ./findings { Finding, findings_in }
import ./fixes { fixes_for }
import ./offers { Offer, candidates_for, is_enough, offer_for }
import ./replacement { Replacement }
import ./tie_out { TieOut, tie_out_of }

// Reads the whole text as one passage, without first cutting it up as the page does.
pub fn passage_outcomes(passage: Str, zeros: Zeros = :in_long_numbers) -> List<Outcome> {
  checks_in(passage, zeros).map(check => check.outcome)
}

// Cuts the text into passages, as the page does.
pub fn draft_outcomes(draft: Str) -> List<Outcome> {
  findings_in(draft, :in_long_numbers).map(finding => finding.check.outcome)
}

// The passage as it is once its first statement's first fix is chosen.
pub fn first_fix(passage: Str) -> Text? {
  (try fixes_for(passage, 0, :in_long_numbers).first()).proposal.replacement.applied_to(passage)
}

pub fn cards_of(draft: Str) -> List<Card> {
  cards_in(findings_in(draft, :in_long_numbers), tie_out_of(draft, :in_long_numbers))
}

// As in "Revenue: Adds up".
pub fn heading_of(card: Card) -> Text { "{card.title()}: {card.headline()}" }

pub fn card_headings(draft: Str) -> List<Text> { cards_of(draft).map(heading_of) }

pub data Choice { at: Int, before: Text, after: Text, mended: Text, is_enough: Bool, broken: Int }

// The choices on a tie's card, put together as the page does.
pub fn choices_for(tie: Tie, text: Str) -> List<Choice> {
  choices_given(tie, findings_in(text, :in_long_numbers), tie_out_of(text, :in_long_numbers), text)
}

// For a test that has already read the draft.
pub fn choices_given(tie: Tie, findings: [Finding], tie_out: TieOut, text: Str) -> List<Choice> {
  candidates_for(tie, tie_out, text.size).filter_map(candidate => {
    passage = candidate.passage_in(findings)
    Offer { replacement, effect } = try offer_for(candidate.wish(passage, text), :in_long_numbers)
    revision = effect.revision(passage.start, tie_out)
    at = passage.start + replacement.at
    some(Choice {
      at,
      before: replacement.before,
      after: replacement.after,
      mended: Replacement { ..replacement, at }.applied_to(text) else panic("it applies"),
      is_enough: try is_enough(revision, tie, tie_out),
      broken: effect.broken.size + revision.broken(tie_out).size,
    })
  })
}

// The choices have "|" between them.
pub fn pick(choices: Str, choice: u8) -> Text { pick_untrimmed(choices, choice).trim() }

// For choices whose spaces and line breaks matter.
pub fn pick_untrimmed(choices: Str, choice: u8) -> Text {
  all = choices.split('|').list()
  all[choice % all.size]
}

// Tenths of a million, or of a percent.
pub type Tenths = Int where 1 <= it <= 999

pub fn millions(tenths: Int) -> Text { "${tenths / 10}.{tenths % 10}m" }
