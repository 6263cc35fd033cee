// The fixes for a warning. The page can't know which figure was wrong, so it only ever asks.
import icons { Icon }
import ../draft
import ../reading/statement { Statement }
import ../review/findings { Finding }
import ../review/fixes { Fix, fixes_for }
import ../review/marks { Mark, mark_for }
import ../review/proposals { Suspect }
import ../review/working { name_of }

pub view Choices(finding: Finding) {
  // These don't change as the analyst types elsewhere, so the fixes aren't sought again.
  live passage = finding.passage
  live position = finding.position
  live fixes = fixes_for(@passage, @position, draft.zeros)

  <div class="choices">
    if @fixes.is_empty() {
      <p class="muted">"No one change would mend this, so try rewording it."</p>
    } else {
      <h3>
        if finding.status() == :flagged { "Which one is wrong?" } else { "If it’s a slip" }
      </h3>
    }
    // Each fix has a button of its own, so a double click can't choose the next one unseen.
    for fix in @fixes key fix.proposal { <Choice finding={finding} fix={fix}/> }
  </div>
}

view Choice(finding: Finding, fix: Fix) {
  live proposal = fix.proposal
  live span = @proposal.replacement.span().moved(finding.offset)

  <button
    class="plain choice"
    data-mark={mark_of(@proposal.suspect).name}
    on.click={draft.apply_fix(finding, @proposal.replacement)}
    on.pointerenter={draft.preview(@span)}
    on.pointerleave={draft.preview(none)}
    on.focus={draft.preview(@span)}
    on.blur={draft.preview(none)}
  >
    <span class="suspect">
      {suspect_name(@proposal.suspect, finding.check.statement)}
      if not fix.is_enough { <small>" (more to fix after)"</small> }
    </span>
    <span class="swap">
      if @proposal.struck != "" {
        <del>{@proposal.struck}</del>
        <Icon name={icons.arrow_right}/>
        <span class="sr-only">" becomes "</span>
      }
      <ins>{@proposal.offered}</ins>
    </span>
  </button>
}

fn suspect_name(suspect: Suspect, statement: Statement) -> Text {
  match suspect {
    :figure(role) => name_of(role, statement)
    :vast_percent => name_of(:percent, statement)
    :word => "The word"
    :order => "The order"
    :unit => "The unit"
    :missing_cause => "A cause is missing"
    :wording => "The wording"
    :count => "The count"
  }
}

fn mark_of(suspect: Suspect) -> Mark {
  match suspect {
    :figure(role) => mark_for(role)
    :unit | :vast_percent => :change
    :missing_cause => :cause
    :word | :order | :wording | :count => :word
  }
}
