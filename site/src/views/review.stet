import icons { Icon }
import ../draft
import ../review/cards { Card }
import ../review/explanation { explanation }
import ../review/findings { Finding, Status }
import ../review/tie_working { tie_explanation }
import ./choices { Choices, TieChoices }
import ./charts { Charts, TieCharts }

pub view Review() {
  <aside aria-label="Review">
    <Tally/>
    <div class="cards">
      for index, card in draft.cards key index {
        <Entry
          index={index}
          card={card}
          status={draft.statuses[index]}
          is_selected={draft.selected == index}
        />
      }
      if draft.cards.is_empty() {
        <p class="empty">"Each move, share and margin is checked here as you write."</p>
      }
    </div>
  </aside>
}

fn count(status: Status) -> Int { draft.statuses.count(it => it == status) }

view Tally() {
  live others = [
    (count(:doubt), "in doubt"),
    (count(:agrees), if count(:agrees) == 1 { "adds up" } else { "add up" }),
    (count(:unchecked), "not checked"),
    (count(:aside), "set aside"),
  ]

  <header>
    <hgroup role="status">
      <h2>
        if draft.cards.is_empty() {
          "Nothing to check yet"
        } else if count(:flagged) == 0 {
          "No warnings"
        } else {
          {count(:flagged).with_noun("warning", "warnings")}
        }
      </h2>
      <p>
        {@others
          .filter(other => other.0 > 0)
          .map(((number, words)) => "{number} {words}")
          .join(" · ")}
      </p>
    </hgroup>
    if count(:flagged) > 0 {
      <button class="small" aria-label="Next warning" on.click={draft.go_to_next_warning()}>
        "Next" <Icon name={icons.arrow_down}/>
      </button>
    }
  </header>
}

view Entry(index: Int, card: Card, status: Status, is_selected: Bool) {
  live is_quiet = status == :aside and not is_selected
  live has_warning = card.status() is :flagged | :doubt and not @is_quiet

  task keep_in_view {
    run while is_selected
    Window.scroll_into_view("card-{index}")
  }

  <article id="card-{index}" tabindex="-1" data-status={status.name} class.selected={is_selected}>
    <button class="plain title" aria-expanded={is_selected} on.click={draft.open(index)}>
      <StatusIcon status={status}/>
      <span class="subject">{card.title()}</span>
      <span class="headline">
        if @is_quiet { "Set aside" } else { {card.headline()} }
      </span>
    </button>
    match card {
      _ if @is_quiet => {}
      :statement(finding) => {
        if is_selected or @has_warning or is_partly_checked(finding) {
          <p class="explanation">{explanation(finding.check, finding.passage)}</p>
        }
        if @has_warning { <Choices finding={finding}/> }
        if is_selected { <Charts finding={finding}/> }
      }
      :tie(tie) => {
        if is_selected or @has_warning {
          <p class="explanation">{tie_explanation(tie, draft.tie_out, draft.text)}</p>
        }
        if @has_warning and (is_selected or draft.offering.has(index)) {
          <TieChoices tie={tie} is_open={is_selected}/>
        } else if @has_warning {
          <p class="muted explanation">"Open the card to choose which figure is wrong."</p>
        }
        if is_selected { <TieCharts tie={tie}/> }
      }
    }
    if @has_warning { <AsideButton index={index} is_aside={status == :aside}/> }
  </article>
}

pub view AsideButton(index: Int, is_aside: Bool) {
  if is_aside {
    <button class="small ghost aside" on.click={draft.bring_back(index)}>
      <Icon name={icons.bell}/>"Bring back"
    </button>
  } else {
    <button class="small ghost aside" on.click={draft.set_aside(index)}>
      <Icon name={icons.bell_off}/>"Set aside"
    </button>
  }
}

// Its word, its figures or its causes are tinted as if they'd been checked, so the card always says
// otherwise.
fn is_partly_checked(finding: Finding) -> Bool {
  finding.check.outcome == :word_unchecked
    or finding.check.statement.skipped is not none
    or finding.check.statement.listed().size > finding.check.facts.causes.size
}

view StatusIcon(status: Status) {
  match status {
    :flagged => <Icon name={icons.equal_not}/>
    :doubt => <Icon name={icons.equal_approximately}/>
    :agrees => <Icon name={icons.check}/>
    :unchecked => <Icon name={icons.circle_dashed}/>
    :aside => <Icon name={icons.bell_off}/>
  }
}
