// All that the review shows, in the order of the draft.
import ../reading/span { Span }
import ../values/outline { Amount, Key }
import ./explanation { headline }
import ./findings { Finding, Status }
import ./groups { Group }
import ./shares { ShareCheck }
import ./tie_out { TieOut }
import ./writing { capitalized }

// Something that's checked across the draft.
pub type Tie = two_values(Key, Frozen<Group>) | share(ShareCheck)

pub type Card = statement(Finding) | tie(Tie)

pub fn cards_in(findings: [Finding], tie_out: TieOut) -> List<Card> {
  // Tied values have a card just when they clash, and a share always has one if it was checked.
  claim every key, group in tie_out.groups {
    result.has(:tie(:two_values(key, group))) == group.is_clash
  }

  claim every check in tie_out.shares {
    if check.fit is :agrees | :off { result.has(:tie(:share(check))) }
  }

  // A statement has a card unless its shares say all that there is to say.
  claim every finding in findings {
    result.has(:statement(finding)) == not is_left_to_shares(finding, tie_out.shares)
  }

  // One that's flagged or in doubt always has it.
  claim every finding in findings {
    if finding.status() is :flagged | :doubt { result.has(:statement(finding)) }
  }

  // A margin that can't be checked needs no card beside that of its own move.
  moved = Set.of(findings.flat_map(finding => finding.figure_starts()))
  shares = tie_out.shares.filter(
    check => check.fit is :agrees | :off or not moved.has(check.share.percent.figure.span.start)
  )
  statements = with_cards(findings, tie_out.shares)
  var cards = statements.map(finding => Card.statement(finding))
    + shares.map(check => Card.tie(:share(check)))
  for key, group in tie_out.groups {
    if group.is_clash { cards.push(:tie(:two_values(key, group))) }
  }

  cards.sorted_by(card => card.start())
}

fn with_cards(findings: [Finding], shares: [ShareCheck]) -> List<Finding> {
  claim every finding in findings {
    result.has(finding) == not is_left_to_shares(finding, shares)
  }

  checked = checked_figures(shares)
  findings.filter(
    finding => not (finding.compared_figures() is some((start, end))
      and checked.has(start)
      and checked.has(end))
  )
}

// Where each share that was checked begins.
fn checked_figures(shares: [ShareCheck]) -> Set<Int> {
  claim every byte: Int { result.has(byte) == is_checked_at(byte, shares) }

  var starts = Set<Int>()
  for check in shares {
    if check.fit is :agrees | :off { starts.add(check.share.percent.figure.span.start) }
  }

  starts
}

// It has only a start and an end, both checked as shares, and no direction word. "To 40% from 35%"
// has one, even if that wasn't read.
spec fn is_left_to_shares(finding: Finding, shares: [ShareCheck]) -> Bool {
  statement = finding.check.statement
  (some(start), some(end)) = (statement.start, statement.end) else return false
  finding.status() == :unchecked
    and (statement.change, statement.percent) is (none, none)
    and statement.repeats.is_empty()
    and statement.listed().is_empty()
    and statement.words.is_empty()
    and not (statement.says_to and statement.says_from)
    and is_checked_at(start.span.start + finding.offset, shares)
    and is_checked_at(end.span.start + finding.offset, shares)
}

spec fn is_checked_at(byte: Int, shares: [ShareCheck]) -> Bool {
  any check in shares {
    check.fit is :agrees | :off and check.share.percent.figure.span.start == byte
  }
}

pub fn Card.start(self) -> Int {
  match self {
    :statement(finding) => finding.span().start
    :tie(:two_values(_, group)) => group.amounts[0].figure.span.start
    :tie(:share(check)) => check.share.percent.figure.span.start
  }
}

pub fn Card.status(self) -> Status {
  // Two values are neither flagged nor accepted, and a share is flagged just when it's off.
  claim if self is :tie(:two_values(_, _)) { result == :doubt }
  claim if self is :tie(:share(check)) {
    (result == :flagged) == (check.fit == :off) and (result == :agrees) == (check.fit == :agrees)
  }

  match self {
    :statement(finding) => finding.status()
    :tie(:two_values(_, _)) => :doubt
    :tie(:share(check)) => match check.fit {
      :agrees => :agrees
      :off => :flagged
      :lacks_amount | :base_may_be_zero => :unchecked
    }
  }
}

pub fn Card.title(self) -> Text {
  (name, is_start) = match self {
    :statement(finding) => (finding.check.statement.subject, false)
    :tie(:two_values(key, group)) => (group.amounts[0].label, key.place.is_start)
    :tie(:share(check)) => (check.share.title, check.share.is_start)
  }

  "{capitalized(name)}{if is_start { ", at the start" } else { "" }}"
}

pub fn Card.headline(self) -> Str {
  match self {
    :statement(finding) => headline(finding.check.outcome)
    :tie(:two_values(_, _)) => "Two values"
    :tie(:share(check)) if check.fit == :off => "Share is off"
    :tie(:share(check)) => headline(if check.fit == :agrees { :agrees } else { :unchecked })
  }
}

// Its figures, wherever they stand.
pub fn Tie.amounts(self, tie_out: TieOut) -> List<Amount> {
  match self {
    :two_values(_, group) => group.amounts
    :share(ShareCheck { share, .. }) => [share.percent]
      + [share.part, share.base].flat_map(source => tie_out.group(source)?.amounts else [])
  }
}

// A share's own figure comes before the statement that it's in, and any other figure comes after.
pub fn card_at(cards: [Card], caret: Int) -> Int? {
  var found: (Int, Int)? = none
  for index, card in cards {
    rank = card.rank_at(caret) else continue
    if found is not some((best, _)) or rank <= best { found = (rank, index) }
  }

  found?.1
}

// Of two statements the later is the inner one. One that's just been ended with a period still
// counts.
fn Card.rank_at(self, caret: Int) -> Int? {
  match self {
    :tie(:share(check)) if check.share.percent.figure.span.touches(caret) => 0
    :statement(finding) if finding.span().touches(caret) => 1
    :statement(finding) if finding.span().touches(caret - 1) => 2
    :tie(:two_values(_, group)) if group.amounts.any(amount => amount.figure.span.touches(caret)) =>
      3
    :tie(:share(check)) if is_near(check.share.percent.sentence, caret) => 4
    :tie(:two_values(_, group)) if group.amounts.any(amount => is_near(amount.sentence, caret)) => 5
    else => none
  }
}

fn is_near(sentence: Span, caret: Int) -> Bool { sentence.start <= caret <= sentence.end + 1 }
