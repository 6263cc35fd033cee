// Finds the statements in a passage.
import ./clauses { clauses_of }
import ./statement { Statement, statement_of }
import ./tokens { tokens_of }

pub fn statements_in(passage: Str) -> List<Statement> {
  tokens = tokens_of(passage)

  // Its figures are paired by their order, and not by the words beside them.
  if tokens.any(token => token.text == "respectively") { return [] }

  var statements = List<Statement>(), subject = ""
  for clause in clauses_of(tokens) {
    var statement = statement_of(clause, tokens, passage) else continue
    if statement.subject == "" { statement.subject = subject }
    subject = statement.subject
    if tells_of_move(statement) { statements.push(statement) }
  }

  statements
}

fn tells_of_move(statement: Statement) -> Bool {
  statement.figures().size >= if statement.words.is_empty() { 2 } else { 1 }
}
