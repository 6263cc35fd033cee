// Draws the working behind a verdict.
import icons { Icon }
import ../arithmetic/rounded { Rounded }
import ../draft
import ../review/cards { Tie }
import ../review/findings { Finding }
import ../review/marks { Mark, mark_for }
import ../review/tie_working { Row, excerpt, rows_of }
import ../review/working { Bridge, Comparison, bridge_of, comparisons_of, name_of }
import ../review/writing { with_its_sign }
import ./axis { Axis, Bar }

pub view Charts(finding: Finding) {
  live comparisons = comparisons_of(finding.check, finding.passage)

  if bridge_of(finding.check, finding.passage) is some(bridge) {
    <Waterfall bridge={bridge} is_short={finding.check.verdict == :conflict(:causes)}/>
  }
  <section>
    <h3>"What each figure could stand for"</h3>
    for comparison in @comparisons key comparison.role {
      <Gauge
        mark={mark_for(comparison.role)}
        comparison={comparison}
        axis={axis_for(comparison, @comparisons)}
      >
        {name_of(comparison.role, finding.check.statement)}
      </Gauge>
    }
  </section>
}

pub view TieCharts(tie: Tie) {
  live rows = rows_of(tie, draft.tie_out, draft.text)
  live axes =
    Map.of(@rows.group_by(row => row.side).values(), side => (side[0].side, axis_across(side)))

  <section>
    <h3>"What each figure could stand for"</h3>
    for index, row in @rows key index {
      span = row.amount.figure.span
      sentence = excerpt(row.amount.sentence.text_in(draft.text))
      <Gauge
        mark={if row.side == :share { :share } else { :value }}
        comparison={row.comparison}
        axis={@axes[row.side]}
      >
        <button
          class="plain jump"
          aria-label="Go to {span.text_in(draft.text)} in {sentence}"
          data-tip="Go to {sentence}"
          on.click={draft.go_to_figure(span)}
        >
          <Icon name={icons.locate}/>
          {
            if row.side == :value {
              with_its_sign(row.amount.figure, draft.text)
            } else {
              row.name()
            }
          }
        </button>
      </Gauge>
    }
  </section>
}

fn axis_across(rows: [Row]) -> Axis? {
  if rows is [row] and row.comparison.needs is none { return none }
  Axis(
    rows.flat_map(
      row => [some(row.comparison.stated), row.comparison.needs]
        .filter_map(value => value)
        .flat_map(value => landmarks(row.comparison, value))
    )
  )
}

// A figure fits the rest if its two bars overlap. The children are its name.
view Gauge(mark: Mark, comparison: Comparison, axis: Axis?, children: view()) {
  <div class="gauge" data-mark={mark.name}>
    <span class="name">children()</span>
    <span class="track">
      if axis is some(own) {
        <Block class="solid" bar={own.over(comparison.stated.range)}/>
      }
    </span>
    <span class="value">{comparison.range_text(comparison.stated)}</span>
    if comparison.needs is some(needs) and axis is some(own) {
      <span class="muted">"the rest allow"</span>
      <span class="track"><Block class="hollow" bar={own.over(needs.range)}/></span>
      <span class="value muted">{comparison.range_text(needs)}</span>
    }
  </div>
}

// If the rest say nothing about the start or the end, those two are drawn against each other.
fn axis_for(comparison: Comparison, all: [Comparison]) -> Axis? {
  if comparison.needs is some(needs) {
    return Axis(landmarks(comparison, comparison.stated) + landmarks(comparison, needs))
  }

  levels = all.filter(other => other.role is :start | :end and other.needs is none)
  if levels.size < 2 or not levels.has(comparison) { return none }
  Axis(levels.flat_map(level => landmarks(level, level.stated)))
}

// An endless range runs off the axis, and doesn't stretch it.
fn landmarks(comparison: Comparison, value: Rounded) -> List<i128> {
  if comparison.is_endless(value) {
    [0, 2 * value.written]
  } else {
    [value.range.low, value.range.high]
  }
}

view Waterfall(bridge: Bridge, is_short: Bool) {
  live axis = Axis(bridge.steps.map(step => step.to) + [0, bridge.total.written])

  <section>
    <h3>"How the causes add up"</h3>
    <div class="waterfall" data-mark="cause">
      for index, step in bridge.steps key index {
        <span>{step.label}</span>
        <span class="track"><Block class="solid" bar={@axis.between(step.from, step.to)}/></span>
        <span class="value">{bridge.style.signed(step.to - step.from)}</span>
      }
      if bridge.gap() != 0 {
        <span class="rest" class.short={is_short}>
          if is_short { "Unexplained" } else { "Rounding" }
        </span>
        <span class="track rest" class.short={is_short}>
          <Block class="hollow" bar={@axis.between(bridge.sum.written, bridge.total.written)}/>
        </span>
        <span class="value rest" class.short={is_short}>{bridge.style.signed(bridge.gap())}</span>
      }
      <strong>"Total"</strong>
      <span class="track" data-mark="change">
        <Block class="solid" bar={@axis.between(0, bridge.total.written)}/>
      </span>
      <strong class="value">{bridge.style.signed(bridge.total.written)}</strong>
    </div>
  </section>
}

view Block(bar: Bar, ...i) {<i style.left="{bar.left}%" style.width="{bar.width}%" ...></i>}
