// The words that give a figure its part in a sentence.
import ../arithmetic/facts { Direction }
import ./figure { Figure, Hedge }
import ./units { by_spelling }

// "Rose" always says how something moved. "Increase", "higher" and "up" may be part of a name.
pub type Form = verb | noun | comparative | particle

pub type Merit = better | worse

// A word such as "improved" has a merit. Costs improve by falling, so it has no direction until its
// statement gives it one. "Slowed" `is_of_pace`, since sales that slowed may still have risen.
pub data Wording {
  direction: Direction?,
  form: Form,
  opposite: Text = "",
  merit: Merit? = none,
  is_of_pace: Bool = false,
}

// The way that the word says a thing moved, given the way that's `better` for that thing.
pub fn Wording.direction_given(self, better: Direction?) -> Direction? {
  match (@merit, better) {
    (none, _) => @direction
    (some(:better), _) => better
    (some(:worse), some(:rise)) => :fall
    (some(:worse), some(:fall)) => :rise
    else => none
  }
}

// What a figure is compared with. An adjusted percentage isn't that of the reported figures.
pub type Basis = year | quarter | plan | adjusted

// A word such as "which", "as" or "bringing" opens a `side_clause`.
pub type Meaning =
  | figure(Figure)
  | direction(Wording)
  | hedge(Hedge)
  | basis(Basis)
  | to
  | from
  | versus
  | by
  | was
  | of
  | also_called
  | filler
  | loss
  | profit
  | because
  | comprising
  | including
  | partly
  | contributed
  | subtracted
  | offset
  | joiner
  | side_clause
  | contrast
  | comma
  | colon
  | semicolon
  | bullet
  | stop
  | other

// Each pair has a word for a rise, and then the word for a fall that would replace it.
const verbs = """
  rose fell, increased decreased, grew declined, climbed dropped, jumped dropped,
  gained fell, advanced retreated, surged plunged, soared tumbled, expanded contracted,
  widened narrowed, accelerated slowed, grew shrank, rose dipped, rose slipped, rose slid,
  rose sank, rose eased, rose slumped, soared plummeted, jumped dived, leapt dropped, spiked dropped,
  rocketed plunged, expanded compressed, risen fallen, grown shrunk, rises falls,
  grows shrinks, rising falling, increasing decreasing, growing declining, climbing dropping
  """
const nouns = """
  increase decrease, rise fall, rise decline, rise drop, increase reduction,
  jump drop, gain decline, growth decline, expansion contraction, grow shrink
  """
const comparatives = "higher lower, above below"
const particles = "up down"

// Each pair has a word for better, and then one for worse.
const merit_verbs =
  "improved worsened, improved deteriorated, recovered worsened, strengthened weakened"

const merit_nouns = "improvement deterioration"

// These take an object, as in "We cut debt to $2m", and have other uses besides.
pub const transitive_verbs = by_spelling<Wording>([
  (Wording { direction: :rise, form: :verb, opposite: "lowered" }, "raised, boosted, lifted"),
  (Wording { direction: :fall, form: :verb, opposite: "raised" }, "lowered, cut, reduced, trimmed"),
])

pub const meanings = all_meanings()

fn all_meanings() -> Map<Text, Meaning> {
  var all = by_spelling<Meaning>([
    (:direction(Wording { direction: :flat, form: :verb }), "flat, unchanged"),
    (:direction(Wording { direction: none, form: :verb }), "changed, moved, swung, went"),
    (:direction(Wording { direction: none, form: :noun }), "change, swing"),
    (:hedge(:about), "about, approximately, approx, around, roughly, nearly, almost, some, ~"),
    (:hedge(:about), "circa"),
    (:hedge(:at_least), "more than, greater than, over, at least, in excess of, >"),
    (:hedge(:at_least), "no less than, not less than, no fewer than, not fewer than"),
    (:hedge(:at_most), "less than, fewer than, under, at most, as much as, <"),
    (:hedge(:at_most), "no more than, not more than, no greater than, not greater than"),
    (:basis(:year), "last year, last year's, prior year, prior year's, previous year, yoy, y / y"),
    (:basis(:year), "a year ago, year ago, a year earlier, year over year, year on year"),
    (:basis(:quarter), "last quarter, last quarter's, prior quarter, previous quarter, qoq, q / q"),
    (:basis(:quarter), "sequentially, sequential, quarter over quarter, quarter on quarter"),
    (:basis(:plan), "budget, plan, forecast, guidance, target, consensus, expectations"),
    (:basis(:plan), "budgeted, planned, expected, estimate, estimates, outlook"),
    (:basis(:adjusted), "constant, organic, organically, underlying, like for like, annualized"),
    (:basis(:adjusted), "a year, per year, per annum, annually, cagr, currency neutral"),
    (:basis(:adjusted), "local currency, adjusted basis, comparable basis, on average"),
    (:to, "to, at, reaching, to reach"),
    (:from, "from"),
    (:versus, "compared with, compared to, as compared with, as compared to"),
    (:versus, "versus, vs, against, than"),
    (:by, "by"),
    (:was, "was, were, is, are, reached, totaled, totalled, hit"),
    (:of, "of"),
    (:also_called, "or, representing"),
    (:filler, "a, an, the, just, only, record, total, net, further, another"),
    (:filler, "slightly, sharply, modestly, significantly"),
    (:loss, "loss, losses, deficit, outflow, negative"),
    (:profit, "profit, income, earnings, surplus, inflow, positive"),
    (:because, "driven, due, reflecting, reflects, reflected, because, owing, thanks, as a result"),
    (:because, "attributable, explained, caused, resulting from, resulted from"),
    (:comprising, "comprising, comprised, consisting, consisted, made up of"),
    (:including, "including, includes, included, led, helped, of which"),
    (:partly, "mainly, primarily, mostly, largely, chiefly, principally, predominantly, partly"),
    (:including, "also due, also driven, also reflects, also reflected, also reflecting"),
    (:partly, "in large part, especially, particularly, substantially, above all"),
    (:partly, "partially, in part, notably, among other, such as, main, key, major, largest"),
    (:contributed, "added, adding, contributed, contributing, accounted, accounting for"),
    (:subtracted, "subtracted, subtracting, took off, shaved, removed, cut, reduced, saved"),
    (:offset, "offset, offsetting, partly offset, partially offset, offset in part, despite"),
    (:offset, "largely offset, mostly offset, more than offset, less, net of, minus"),
    (:joiner, "and, plus, as well as, along with, together with"),
    (:side_clause, "which, that, where, when, as, with, after, excluding, so"),
    (
      :side_clause,
      "took, taking, brought, bringing, lifted, lifting, pushed, pushing, drove, leaving",
    ),
    (:contrast, "while, whilst, whereas, but, although, though, however, meanwhile"),
    (:colon, ":, —"),
    (:semicolon, ";"),
    (:other, "by up to, of up to, make up, makes up, made up, write down, ramp up, start up"),
    (:other, "broadly flat, roughly flat, essentially flat, relatively flat, largely flat"),
    (:other, "nearly flat, almost flat, broadly unchanged, largely unchanged"),
    (:other, "sales and marketing, research and development, general and administrative"),
    (:other, "salaries and benefits, depreciation and amortization, travel and entertainment"),
  ])
  all[","] = :comma
  add_opposites(edit all, verbs, :verb)
  add_opposites(edit all, nouns, :noun)
  add_opposites(edit all, comparatives, :comparative)
  add_opposites(edit all, particles, :particle)
  add_merits(edit all, merit_verbs, :verb)
  add_merits(edit all, merit_nouns, :noun)
  for word in ["accelerated", "slowed", "eased"] {
    if edit all[word] is :direction(wording) { wording.is_of_pace = true }
  }

  all
}

fn add_merits(edit all: Map<Text, Meaning>, pairs: Str, form: Form) {
  for pair in pairs.split(',') {
    [better, worse] = pair.words().list() else panic("each pair has two words")
    for (word, opposite, merit) in [(better, worse, Merit.better), (worse, better, Merit.worse)] {
      if not all.has(word) {
        all[word] = :direction(Wording { direction: none, form, opposite, merit })
      }
    }
  }
}

fn add_opposites(edit all: Map<Text, Meaning>, pairs: Str, form: Form) {
  for pair in pairs.split(',') {
    [rise, fall] = pair.words().list() else panic("each pair has two words")
    if not all.has(rise) {
      all[rise] = :direction(Wording { direction: :rise, form, opposite: fall })
    }

    if not all.has(fall) {
      all[fall] = :direction(Wording { direction: :fall, form, opposite: rise })
    }
  }
}
