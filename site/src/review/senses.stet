// What a card's direction words say, whatever they're said of.
import json { Json }
import ../reading/clauses { Word }
import ../reading/vocabulary { meanings, transitive_verbs }
import ./cards { Card }

pub type Sense = up | down | flat | better | worse
pub Sense is Json

pub fn senses_of(card: Card) -> List<Sense> {
  :statement(finding) = card else return []
  finding.check.statement.words.filter_map(word => sense_of(word, finding.passage))
}

// It's looked up afresh, since a statement takes the direction from a word that it can't check.
fn sense_of(word: Word, passage: Str) -> Sense? {
  spelling = word.span.text_in(passage).lower_ascii()
  wording = match meanings.get(spelling) {
    some(:direction(own)) => own
    else => try transitive_verbs.get(spelling)
  }

  match (wording.merit, wording.direction) {
    (some(:better), _) => :better
    (some(:worse), _) => :worse
    (none, some(:rise)) => :up
    (none, some(:fall)) => :down
    (none, some(:flat)) => :flat
    (none, none) => none
  }
}
