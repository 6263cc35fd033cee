// The working behind a verdict: what each figure stands for, and how the causes build up.
import ../arithmetic/facts { Facts }
import ../arithmetic/rounded { Rounded, sum_of }
import ../reading/figure { Figure }
import ../reading/statement { Role, Statement }
import ./check { Check }
import ./fitting { fitting_value }
import ./readings { total_to_explain }
import ./writing { Style, capitalized, style_of }

// A figure beside the value that the rest of its statement `needs`. Both have the sign that the
// figure was written with, so "fell 3%" is 3.
pub data Comparison { role: Role, figure: Figure, style: Style, stated: Rounded, needs: Rounded? }

pub fn comparison_of(check: Check, role: Role, text: Str) -> Comparison? {
  figure = try check.statement.figure(role)
  stated = try fact_for(check.facts, role)
  needs = fitting_value(check, role)
  is_flipped = stated.written < 0 and figure.sign != :minus
  Comparison {
    role,
    figure,
    style: style_as_read(check.statement, role, figure, text),
    stated: if is_flipped { stated.negated() } else { stated },
    needs: if is_flipped { needs?.negated() } else { needs },
  }
}

// A start that shares the end's scale word is shown with it.
fn style_as_read(statement: Statement, role: Role, figure: Figure, text: Str) -> Style {
  style = style_of(figure, text)
  if role == :start and statement.bare_start is not none and statement.end is some(end) {
    Style { ..style, suffix: style_of(end, text).suffix }
  } else {
    style
  }
}

pub fn comparisons_of(check: Check, text: Str) -> List<Comparison> {
  check.statement.figures()
    .filter(((role, _)) => role is not :cause(_))
    .filter_map(((role, _)) => comparison_of(check, role, text))
}

// A hedge such as "more than" leaves a range with no top.
pub fn Comparison.is_endless(self, value: Rounded) -> Bool {
  max(value.range.high, -value.range.low) >= @figure.unit.largest / 2
}

pub fn Comparison.range_text(self, value: Rounded) -> Text {
  if not @is_endless(value) { return @style.range(value.range) }
  if value.range.middle() > 0 {
    "{@style.signed(value.range.low)} or more"
  } else {
    "{@style.signed(value.range.high)} or less"
  }
}

fn fact_for(facts: Facts, role: Role) -> Rounded? {
  match role {
    :start => facts.start
    :end => facts.end
    :change => facts.change
    :percent => facts.percent
    :repeat(index) => facts.repeats.get(index)?.value
    :cause(index) => facts.causes.get(index)
  }
}

pub fn name_of(role: Role, statement: Statement) -> Text {
  match role {
    :start => "Starting value"
    :end => "Ending value"
    :change => "Change"
    :percent => "Percentage"
    :repeat(index) if statement.repeats[index].unit == :percent => "Percentage, repeated"
    :repeat(_) => "Change, repeated"
    :cause(index) => capitalized(statement.listed()[index].label)
  }
}

// One cause takes the running total `from` one value `to` the next.
pub data Step { label: Text, from: i128, to: i128 }

pub data Bridge { style: Style, steps: List<Step>, sum: Rounded, total: Rounded }

pub fn Bridge.gap(self) -> i128 { @total.written - @sum.written }

pub fn bridge_of(check: Check, text: Str) -> Bridge? {
  if check.facts.causes.is_empty() { return none }
  var steps = List<Step>()
  for index, cause in check.facts.causes {
    from = steps.last()?.to else 0
    steps.push(Step {
      label: name_of(:cause(index), check.statement),
      from,
      to: from + cause.written,
    })
  }

  stated = [check.facts.change, check.facts.start, check.facts.end].filter_map(fact => fact)
  written = (check.facts.causes + stated).map(fact => fact.written)
  Bridge {
    style: style_of(check.statement.listed()[0].figure, text).unsigned().exact_for(written),
    steps,
    sum: sum_of(check.facts.causes),
    total: try total_to_explain(check.facts),
  }
}
