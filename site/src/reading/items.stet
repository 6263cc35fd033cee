// Cuts a list of causes into items, and tells which of them are offsets.
import ./tokens { Token, meaning_at }

// An amount after "net of" in brackets is already `taken_off`.
pub type Side = cause | offset | taken_off

// Each item begins with the comma or the word that parts it from the one before.
pub data Item { tokens: List<Token>, side: Side }

// How things stand in the list, or in one pair of its brackets. The next word joins this `item`.
// "Offset by:" is a heading, which holds for the bullets or clauses under it, up to a period.
data Scope {
  item: Int = 0,
  side: Side = :cause,
  is_under_heading: Bool = false,
  has_offset: Bool = false,
}

pub fn items_of(tokens: [Token]) -> List<Item> {
  var items = List<Item>(), scope = Scope {}, outer = List<Scope>()
  for at, token in tokens {
    if items.is_empty() or is_parting(tokens, at) {
      scope.take_side(tokens[at..], outer.last()?.side)
      scope.item = items.size
      items.push(Item { tokens: [], side: scope.side })
    }

    items[scope.item].tokens.push(token)
    match (token.meaning, token.text) {
      (:other, "(" | "[") => {
        outer.push(scope)
        scope.has_offset = false
      }
      (:other, ")" | "]") if outer.last() is some(before) => {
        scope = if scope.has_offset { before } else { Scope { ..before, item: scope.item } }
        _ = outer.pop()
      }
      (:stop, ".") => outer.clear()
      else => continue
    }
  }

  items
}

fn is_parting(tokens: [Token], at: Int) -> Bool {
  match tokens[at].meaning {
    :comma => tokens.get(at + 1)?.text != "which"
    :semicolon | :joiner | :offset | :contrast | :stop | :bullet => true
    else => false
  }
}

// If the item is in brackets, `outside` is the side of the one that they follow.
fn Scope.take_side(edit self, item: [Token], outside: Side?) {
  if item[0].meaning is :stop | :bullet | :semicolon | :because {
    @is_under_heading = @is_under_heading and item[0].text != "."
    if not @is_under_heading { @side = :cause }
  } else if item[0].meaning is :offset {
    @has_offset = true
    @is_under_heading = meaning_at(item, if meaning_at(item, 1) is :by { 2 } else { 1 }) is :colon
    @side = match outside {
      some(:taken_off) => :taken_off
      some(_) if item[0].text == "net" => :taken_off
      some(:offset) => :cause
      else => :offset
    }
  }
}
