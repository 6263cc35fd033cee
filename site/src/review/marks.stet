// Cuts a draft into runs of text, each of which is marked in one way throughout.
import ../reading/span { Span }
import ../reading/statement { Role }
import ./findings { Finding, Status }

pub type Mark = plain | word | start | end | change | cause

pub data Run { start: Int, text: Text, finding: Int?, status: Status?, mark: Mark }

pub table mark_for(role: Role) -> Mark {
  :start                            => :start
  :end                              => :end
  :change or :percent or :repeat(_) => :change
  :cause(_)                         => :cause
}

data Stroke { span: Span, finding: Int? = none, mark: Mark = :plain }

pub fn runs_of(text: Str, findings: [Finding]) -> List<Run> {
  strokes = strokes_of(text, findings)

  // A statement can lie inside another's causes, so later strokes paint over earlier ones.
  var topmost = List<Int>.filled(text.size, 0)
  for index, stroke in strokes { topmost[stroke.span.start..stroke.span.end].fill(index) }

  var runs = List<Run>(), start = 0
  for end in 1..=text.size {
    if end < text.size and topmost[end] == topmost[start] { continue }
    Stroke { finding, mark, .. } = strokes[topmost[start]]
    runs.push(Run {
      start,
      text: text[start..end],
      finding,
      status: finding.map(index => findings[index].status()),
      mark,
    })

    start = end
  }

  runs
}

fn strokes_of(text: Str, findings: [Finding]) -> List<Stroke> {
  var strokes: List<Stroke> = [Stroke { span: Span { start: 0, end: text.size } }]
  for index, finding in findings {
    strokes.push(Stroke { span: finding.span(), finding: index })
    for word in finding.check.statement.words {
      strokes.push(Stroke { span: word.span.moved(finding.offset), finding: index, mark: :word })
    }

    for (role, figure) in finding.check.statement.figures() {
      strokes.push(Stroke {
        span: figure.span.moved(finding.offset),
        finding: index,
        mark: mark_for(role),
      })
    }
  }

  strokes
}
