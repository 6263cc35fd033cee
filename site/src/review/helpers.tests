// Helpers that the tests in this folder share. They read trailing zeros as the page does at first.
import ../reading/figure { Zeros }
import ./check { Outcome, checks_in }
import ./findings { findings_in }
import ./fixes { fixes_for }

// Reads the whole text as one passage, without first cutting it up as the page does.
pub fn passage_outcomes(passage: Str, zeros: Zeros = :in_long_numbers) -> List<Outcome> {
  checks_in(passage, zeros).map(check => check.outcome)
}

// Cuts the text into passages, as the page does.
pub fn draft_outcomes(draft: Str) -> List<Outcome> {
  findings_in(draft, :in_long_numbers).map(finding => finding.check.outcome)
}

// The passage as it is once its first statement's first fix is chosen.
pub fn first_fix(passage: Str) -> Text? {
  (try fixes_for(passage, 0, :in_long_numbers).first()).proposal.replacement.applied_to(passage)
}

// The choices have "|" between them.
pub fn pick(choices: Str, choice: u8) -> Text { pick_untrimmed(choices, choice).trim() }

// For choices whose spaces and line breaks matter.
pub fn pick_untrimmed(choices: Str, choice: u8) -> Text {
  all = choices.split('|').list()
  all[choice % all.size]
}

// Tenths of a million, or of a percent.
pub type Tenths = Int where 1 <= it <= 999

pub fn millions(tenths: Int) -> Text { "${tenths / 10}.{tenths % 10}m" }
