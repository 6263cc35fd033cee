// How abbreviations and initials are spelled. sentence_ends.stet says when they end a sentence.
import ./units { word_set }

// These always lead on to something.
const lead_ins = "vs. approx. e.g. i.e."

const others =
  "u.s. inc. corp. co. ltd. plc. no. jan. feb. mar. apr. jun. jul. aug. sep. sept. oct. nov. dec."

// Text is cut at each period before these are looked up, so each letter of "e.g.", "i.e." and
// "U.S." counts even by itself, as in "Series E." and "U. S.". An older draft is opened by way of
// those five letters, so see review/saved_asides.stet before you change them.
const parts = word_set("{lead_ins} {others}".replace(".", " "))

const lead_in_spellings = word_set(lead_ins)

const lead_in_ends =
  Set.of(lead_ins.words().map(lead_in => Text(lead_in.split('.').list().reversed()[1])))

// The words here are in lower case, with no periods but those of initials.
pub fn is_abbreviation(word: Str) -> Bool { parts.has(word) }

pub fn ends_lead_in(word: Str) -> Bool { lead_in_ends.has(word) }

// Whether this is the text of a piece or a token that's part of initials.
pub fn is_initial(word: Str) -> Bool { word.size > 1 and word.ends_with(".") }

// Whether a period after this word is part of it. A "K" that stands alone may end "U. K.", but one
// that `is_attached` to what's before it, as in "$40k." and "10-K.", is no abbreviation.
pub fn owns_period(word: Str, is_attached: Bool) -> Bool {
  is_initial(word) or is_abbreviation(word) or (word == "k" and not is_attached)
}

// Initials are two or more letters, each with its period, that aren't "e.g." or "i.e.". A passage
// or a name may stop just short of the last period. The "m." of "$4.6m." begins none. If none begin
// at `first`, that's the result.
pub fn end_of_initials(chars: [Char], first: Int) -> Int {
  var next = first
  while next < chars.size and is_letter(chars[next]) and (chars.get(next + 1) else '.') == '.' {
    next += 2
  }

  if next < first + 4 or (chars.get(first - 1)?.is_digit() else false) { return first }
  is_lead_in =
    next == first + 4 and lead_in_spellings.has("{chars[first]}.{chars[first + 2]}.".lower_ascii())
  if is_lead_in { first } else { next }
}

pub fn is_letter(char: Char) -> Bool {
  char is 'a'..='z' | 'A'..='Z' | 'À'..='Ö' | 'Ø'..='\u{1fff}'
}
