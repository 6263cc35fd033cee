// An amount is only skipped if neither a statement nor a share has a use for it. So this comes
// after both reading/ and values/.
import ../reading/skipped { apart_from, unread_amounts }
import ../reading/span { Span }
import ../reading/statement { Statement }
import ../reading/statements { Passage }
import ../values/outline { outline_of }

// A passage's statements as they're checked, each with any amount that was `skipped` after it.
pub fn statements_in(text: Str) -> List<Statement> {
  passage = Passage(text)
  var statements = passage.statements()
  unread = unread_amounts(statements, passage.tokens, text)
  if unread.all(amounts => amounts.is_empty()) { return statements }
  in_shares = amounts_in_shares(text)
  for index, edit statement in statements {
    statement.skipped = apart_from(unread[index], in_shares).first()
  }

  statements
}

fn amounts_in_shares(text: Str) -> List<Span> {
  var spans = List<Span>()
  for share in outline_of(text).shares {
    for source in [share.part, share.base] {
      if source is :own(amount) { spans.push(amount.figure.span) }
    }
  }

  spans
}
