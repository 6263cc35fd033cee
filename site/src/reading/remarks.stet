// Finds a noun for better or worse that judges a clause, though no figure hangs on it.
import ./clauses { Clause, Word, is_pause }
import ./tokens { Token, meaning_at }

// "…, a big improvement" `is_about_move`, but "…, an improvement on the trend" may not be.
pub data Remark { word: Word, is_about_move: Bool }

pub fn remarks_in(clause: Clause, own: [Token]) -> List<Remark> {
  figure = own.find_where(token => token.is_figure()) else return []
  var remarks = List<Remark>()
  for at, token in own {
    :direction(wording) = token.meaning else continue
    word = Word { span: token.span, wording }
    if not word.has_merit() or wording.form != :noun or clause.words.has(word) { continue }

    // As in "We saw an improvement in sales to $5m", but not "After an improvement in mix, sales".
    if at < figure and clause.words.is_empty() and not own[at..figure].any(is_pause) {
      remarks.push(Remark { word, is_about_move: false })
    }

    pause = own[..at].find_last_where(is_pause) else continue
    if pause > figure and own[pause + 1].meaning is :filler | :also_called {
      remarks.push(Remark { word, is_about_move: meaning_at(own, at + 1) is :stop | :comma })
    }
  }

  remarks
}
