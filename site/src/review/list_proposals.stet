// Thinks of ways to mend a list of causes, other than changing one of its figures.
import ../reading/causes { Causes }
import ../reading/tokens { meaning_at, tokens_of }
import ../reading/units { number_words }
import ./check { Check }
import ./proposals { Proposal }
import ./readings { shortfall, total_to_explain }
import ./replacement { Replacement, replacing }
import ./writing { style_of }

pub fn list_proposals_for(check: Check, text: Str) -> List<Proposal> {
  claim every proposal in result { proposal.suspect is :missing_cause | :wording | :count }

  causes = check.statement.causes else return []
  proposals: List<Proposal?> = match check.outcome {
    :flagged(:causes) => [remainder(check, causes, text), hedged(check, causes, text)]
    :flagged(:count) => [
      recount(causes, causes.items.size, text).map(replacement => Proposal(:count, replacement)),
    ]
    else => []
  }

  proposals.filter_map(proposal => proposal)
}

// Adds an item for whatever the others leave unexplained.
fn remainder(check: Check, causes: Causes, text: Str) -> Proposal? {
  gap = try shortfall(check.facts)
  is_offset = (gap < 0) != ((try total_to_explain(check.facts)).written < 0)
  amount = style_of((try causes.items.last()).figure, text).unsigned().size(gap)
  var replacement = Replacement {
    at: causes.span.end,
    before: "",
    after: extra_item(causes, amount, is_offset, text),
  }

  if recount(causes, causes.items.size + 1, text) is some(count) {
    replacement = replacement.and_also(count, text)
  }

  offered = "{if is_offset { "offset by" } else { "and" }} {amount} from other items"
  Proposal { suspect: :missing_cause, replacement, struck: "", offered }
}

// The new item is worded to match the list.
fn extra_item(causes: Causes, amount: Str, is_offset: Bool, text: Str) -> Text {
  list = causes.span.text_in(text)
  if next_bullet(list) is some(bullet) {
    return "\n{bullet}{if is_offset { "Offset by other" } else { "Other" }} items: {amount}"
  }

  if is_offset { return ", partly offset by {amount} from other items" }
  is_plain = tokens_of(list).all(token => token.meaning is not :offset | :contributed | :subtracted)
  if is_plain { ", plus {amount} from other items" } else { "; other items contributed {amount}" }
}

// What the next line would begin with, if the list is in bullets.
fn next_bullet(list: Str) -> Text? {
  line = try list.cut_last('\n').1
  [bullet, item, ..] = tokens_of(line) else return none
  if bullet.meaning is not :bullet { return none }
  opening = line[..item.span.start]
  if bullet.text.to_int() is some(number) and number < 1000 {
    opening.replace(bullet.text, "{number + 1}")
  } else {
    opening
  }
}

fn hedged(check: Check, causes: Causes, text: Str) -> Proposal? {
  if causes.may_be_parts { return none }
  total = (try total_to_explain(check.facts)).written
  is_most = 2 * (try shortfall(check.facts)) * total.sign() < total.abs()
  hedge = if is_most { "mainly" } else { "partly" }
  Proposal(:wording, replacing(text, causes.cue, "{hedge} {causes.cue.text_in(text)}"))
}

fn recount(causes: Causes, count: Size, text: Str) -> Replacement? {
  causes.announced.map(
    announced => replacing(text, announced.span, number_words.get(count) else "{count}")
  )
}
