// Cuts a draft into runs of text, each of which is marked in one way throughout.
import ../reading/span { Span }
import ../reading/statement { Role }
import ../values/outline { Source }
import ./cards { Card }
import ./findings { Status }
import ./shares { ShareCheck }
import ./tie_out { TieOut }

pub type Mark = plain | word | start | end | change | cause | value | share

// Its `card` is that of the statement that it's in.
pub data Run { start: Int, text: Text, card: Int?, status: Status?, mark: Mark }

pub table mark_for(role: Role) -> Mark {
  :start                            => :start
  :end                              => :end
  :change or :percent or :repeat(_) => :change
  :cause(_)                         => :cause
}

data Stroke { span: Span, card: Int? = none, status: Status? = none, mark: Mark = :plain }

// Each card is marked as `statuses` has it.
pub fn runs_of(text: Str, cards: [Card], statuses: [Status], tie_out: TieOut) -> List<Run> {
  (strokes, figures) =
    (strokes_of(text, cards, statuses), tied_figures(text, cards, statuses, tie_out))
  (under, over) = (topmost(strokes, text), topmost(figures, text))
  var runs = List<Run>(), start = 0
  for end in 1..=text.size {
    if end < text.size and under[end] == under[start] and over[end] == over[start] { continue }

    // A tied figure keeps the part that its statement gives it, and shows the worse verdict.
    (stroke, figure) = (strokes[under[start]], figures[over[start]])
    runs.push(Run {
      start,
      text: text[start..end],
      card: stroke.card,
      status: worse(stroke.status, figure.status),
      mark: if stroke.mark == :plain { figure.mark } else { stroke.mark },
    })

    start = end
  }

  runs
}

// A statement can lie inside another's causes, so later strokes paint over earlier ones.
fn topmost(strokes: [Stroke], text: Str) -> List<Int> {
  var indexes = List<Int>.filled(text.size, 0)
  for index, stroke in strokes { indexes[stroke.span.start..stroke.span.end].fill(index) }
  indexes
}

fn worse(first: Status?, second: Status?) -> Status? {
  (some(one), some(other)) = (first, second) else return if first is none { second } else { first }
  if Int(other) < Int(one) { other } else { one }
}

fn strokes_of(text: Str, cards: [Card], statuses: [Status]) -> List<Stroke> {
  var strokes: List<Stroke> = [Stroke { span: Span { start: 0, end: text.size } }]
  for index, card in cards {
    :statement(finding) = card else continue
    whole = Stroke { span: finding.span(), card: index, status: statuses[index] }
    strokes.push(whole)
    for word in finding.check.statement.words {
      strokes.push(Stroke { ..whole, span: word.span.moved(finding.offset), mark: :word })
    }

    for (role, figure) in finding.check.statement.figures() {
      strokes.push(Stroke {
        ..whole,
        span: figure.span.moved(finding.offset),
        mark: mark_for(role),
      })
    }
  }

  strokes
}

// A share that's off is underlined, but its amounts aren't.
fn tied_figures(text: Str, cards: [Card], statuses: [Status], tie_out: TieOut) -> List<Stroke> {
  var sources = Set<Source>(), verdicts = List<Stroke>()
  for index, card in cards {
    match card {
      :statement(_) => continue
      :tie(:two_values(_, group)) => for amount in group.amounts {
        verdicts.push(Stroke { span: amount.figure.span, status: statuses[index], mark: :value })
      }
      :tie(:share(ShareCheck { share, .. })) => {
        verdicts.push(Stroke {
          span: share.percent.figure.span,
          status: statuses[index],
          mark: :share,
        })

        sources.add(share.part)
        sources.add(share.base)
      }
    }
  }

  var strokes: List<Stroke> = [Stroke { span: Span { start: 0, end: text.size } }]
  for source in sources {
    for amount in (tie_out.group(source) else continue).amounts {
      strokes.push(Stroke { span: amount.figure.span, mark: :value })
    }
  }

  // A margin may be one of two values too, so the worst verdict is painted last.
  strokes + verdicts.sorted_by(stroke => -Int(stroke.status else Status.unchecked))
}
