// The fixes for a warning. The page can't know which figure was wrong, so it only ever asks.
import icons { Icon }
import ../draft
import ../reading/statement { Statement }
import ../review/cards { Card, Tie }
import ../review/effects { Effect, effect_of, warning_of }
import ../review/findings { Finding }
import ../review/fixes { Fix, fixes_for }
import ../review/marks { Mark, mark_for }
import ../review/offers { Candidate, candidates_for, is_enough, offer_for }
import ../review/proposals { Suspect }
import ../review/replacement { Replacement }
import ../review/tie_working { excerpt }
import ../review/working { name_of }
import ../review/writing { capitalized }

pub view Choices(finding: Finding) {
  // These don't change as the analyst types elsewhere, so the fixes aren't sought again.
  live passage = finding.passage
  live position = finding.position
  live fixes = fixes_for(@passage, @position, draft.zeros)

  <div class="choices">
    if @fixes.is_empty() {
      <p class="muted">"No one change would mend this, so try rewording it."</p>
    } else {
      <h3>
        if finding.status() == :flagged { "Which one is wrong?" } else { "If it’s a slip" }
      </h3>
    }
    // Each fix has a button of its own, so a double click can't choose the next one unseen.
    for fix in @fixes key fix.proposal { <FixChoice finding={finding} fix={fix}/> }
  </div>
}

view FixChoice(finding: Finding, fix: Fix) {
  live passage = finding.passage
  live replacement = fix.proposal.replacement
  live effect = effect_of(@replacement, @passage, draft.zeros)

  <Choice
    card={:statement(finding)}
    offset={finding.offset}
    replacement={@replacement}
    effect={@effect}
    face={Face {
      name: suspect_name(fix.proposal.suspect, finding.check.statement),
      mark: mark_of(fix.proposal.suspect),
      struck: fix.proposal.struck,
      offered: fix.proposal.offered,
      is_enough: fix.is_enough,
    }}
  />
}

// A measure may have any number of values, and a card only lists them all once it's open.
const most_when_closed = 3

pub view TieChoices(tie: Tie, is_open: Bool) {
  live count = tie.amounts(draft.tie_out).size
  live candidates =
    candidates_for(tie, draft.tie_out, if is_open { @count } else { most_when_closed })

  <div class="choices">
    <h3>"Which one is wrong?"</h3>
    for index, candidate in @candidates key index { <TieChoice tie={tie} candidate={candidate}/> }
    if not is_open and @count > @candidates.size and @count > most_when_closed {
      <p class="muted">"Open the card for all {@count} of its figures."</p>
    }
  </div>
}

view TieChoice(tie: Tie, candidate: Candidate) {
  live passage = candidate.passage_in(draft.findings)
  live wish = candidate.wish(@passage, draft.text)
  live offer = offer_for(@wish, draft.zeros)

  if @offer is some(offer)
      and is_enough(offer.effect.revision(@passage.start, draft.tie_out), tie, draft.tie_out)
        is some(enough) {
    sentence = excerpt(candidate.amount.sentence.text_in(draft.text))
    <Choice
      key={offer.replacement}
      card={:tie(tie)}
      offset={@passage.start}
      replacement={offer.replacement}
      effect={offer.effect}
      face={Face {
        name: if candidate.side == :share {
          "Percentage"
        } else {
          capitalized(candidate.amount.label)
        },
        place: if candidate.has_peers { some(sentence) } else { none },
        mark: if candidate.side == :share { :share } else { :value },
        struck: offer.replacement.before,
        offered: offer.replacement.after,
        is_enough: enough,
      }}
    />
  }
}

// What a button shows. A figure has a `place` if others have its name.
data Face {
  name: Text,
  place: Text? = none,
  mark: Mark,
  struck: Text,
  offered: Text,
  is_enough: Bool,
}

// The replacement and its effect are for a passage that's `offset` into the draft.
view Choice(card: Card, offset: Int, replacement: Replacement, effect: Effect, face: Face) {
  live placed = Replacement { ..replacement, at: offset + replacement.at }
  live warning =
    warning_of(effect.broken + effect.revision(offset, draft.tie_out).broken(draft.tie_out))

  <button
    class="plain choice"
    data-mark={face.mark.name}
    on.click={draft.apply_fix(card, @placed)}
    on.pointerenter={draft.preview(@placed.span())}
    on.pointerleave={draft.preview(none)}
    on.focus={draft.preview(@placed.span())}
    on.blur={draft.preview(none)}
  >
    <span class="suspect">
      {face.name}
      if not face.is_enough { <small>" (more to fix after)"</small> }
    </span>
    <span class="swap">
      if face.struck != "" {
        <del>{face.struck}</del>
        <Icon name={icons.arrow_right}/>
        <span class="sr-only">" becomes "</span>
      }
      <ins>{face.offered}</ins>
    </span>
    if face.place is some(place) { <small class="place">{place}</small> }
    if @warning is some(warning) { <small class="breaks">{warning}</small> }
  </button>
}

fn suspect_name(suspect: Suspect, statement: Statement) -> Text {
  match suspect {
    :figure(role) => name_of(role, statement)
    :vast_percent => name_of(:percent, statement)
    :word => "The word"
    :order => "The order"
    :unit => "The unit"
    :missing_cause => "A cause is missing"
    :wording => "The wording"
    :count => "The count"
  }
}

fn mark_of(suspect: Suspect) -> Mark {
  match suspect {
    :figure(role) => mark_for(role)
    :unit | :vast_percent => :change
    :missing_cause => :cause
    :word | :order | :wording | :count => :word
  }
}
