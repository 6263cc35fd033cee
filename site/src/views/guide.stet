// Says how the page reads a sentence, and lets the analyst choose how it reads round numbers.
import icons { Icon }
import widgets/dialog
import ../draft
import ../reading/figure { Zeros }

table title_of(zeros: Zeros) -> Str {
  :exact           => "They’re always exact"
  :in_long_numbers => "They may be rounding in a long number"
  :all_rounded     => "They may always be rounding"
}

table example_of(zeros: Zeros) -> Str {
  :exact           => "$500,000 is to the nearest dollar."
  :in_long_numbers => "$500,000 is $495,000 to $505,000, and 20% is 19.5% to 20.5%."
  :all_rounded     => "$500,000 is $450,000 to $550,000, and 20% is 15% to 25%."
}

pub view Guide() {
  var is_open = false

  <button class="ghost" aria-label="How it reads" on.click={@is_open = true}>
    <Icon name={icons.book_open}/>
    <span class="wide-only">"How it reads"</span>
  </button>
  if @is_open {
    <dialog.Dialog aria-label="How it reads your commentary" on.close={@is_open = false}>
      <div class="stack">
        // The focus starts here, or a small screen would open partway down.
        <h2 tabindex="-1" autofocus>"How it reads your commentary"</h2>
        <Rules/>
        <ZerosChoice/>
        <p class="muted">"Your draft is kept in this browser, and is never sent anywhere."</p>
        <button class="primary" on.click={@is_open = false}>"Done"</button>
      </div>
    </dialog.Dialog>
  }
}

view Rules() {
  <p>
    <strong>"A figure is a range. "</strong>
    "$4.6 million is anything from $4.55 to $4.65 million. A statement is flagged when no values in its ranges could make all of it true."
  </p>
  <p>
    <strong>"If you know that a sentence is true, choose “Set aside” on its card. "</strong>
    "It’s then counted apart, and stays aside as you reword it or write around it. It comes back if it gets another kind of warning, a figure with a new value or a word for a new direction, since that may be a new mistake. A new sentence has its own warning, but word-for-word copies go aside together. Open the card for “Bring back”."
  </p>
  <p>
    <strong>"Causes have to reach the total "</strong>
    "after “driven by” or “due to”, in a sentence or in bullets. “Offset by” takes away, and in brackets it ends with them. An amount after “net of” in brackets is left out. A list that says “mainly” or “including” isn’t added up. Nor is one that may go on past a line break, or past a period as in “St. Louis”."
  </p>
  <p>
    <strong>"“The increase was due to…” belongs to the statement before it, "</strong>
    "in the same paragraph, so its word is checked too. If it names a thing, as “in costs” does, the name needs the subject’s deciding word, and no word that the subject lacks but “the” and “our”. Otherwise it’s left out, with its causes. A sentence that only gives an offset joins its list, whatever it names."
  </p>
  <p>
    <strong>"That word isn’t checked if it may be about something else: "</strong>
    "after a sentence with a reason, a second move, another amount or percentage, a growth rate or a comparison with a plan, or if it’s a bare “Growth” or names a period or a comparison. If it then goes against the statement, its causes are left out."
  </p>
  <p>
    <strong>"The next sentence’s figure joins the statement too, "</strong>
    "as in “This represents an increase of 22%”, “The increase of $0.9m was…” and “The $0.9m increase…”. Several may follow in turn, and a repeated change or percentage has to fit. A sentence that the rules above exclude, or that qualifies its figure, as with “at constant currency”, is checked alone."
  </p>
  <Ties/>
  <p>
    <strong>"“Improved” and “worsened” go by one word: "</strong>
    "the deciding word, which is the subject’s last, leaving out brackets and everything from “as”, “of”, “for”, “in”, “from”, “per”, “before”, “after” or “excluding”. Higher is better for revenue, sales, profit, income, earnings, EBITDA, EPS and margin. Smaller is better for cost, expense, loss, loss margin, debt and churn. From a loss to a profit is always better."
  </p>
  <p>
    <strong>"It can’t always tell which way is better. "</strong>
    "For any other subject the figures are checked and the word isn’t. That goes too if what’s left of the subject has “to”, “on” or “with”, as “debt to EBITDA” does, outside a period such as “year to date”. One word can still mislead: “debt over EBITDA” is taken for EBITDA."
  </p>
  <p>
    <strong>"A cost in brackets moves by its size. "</strong>
    "From $(3.0) million to $(5.0) million is an increase in a cost, an expense or cash used. The same goes for minus signs. With only one such figure, or a subject such as “costs associated with the merger”, the figures may fit either way and the word isn’t checked. A loss moves by its size, even with one figure. Where the subject and both figures are losses, so do “increase” and “decrease”, even if “a net loss of” is repeated."
  </p>
  <p>
    <strong>"One scale word can serve two figures, "</strong>
    "as in “from $4.1 to $4.6 million”. Money shares “million” or a larger word for certain. Otherwise, if a sentence is only true one way, as “rose from $500 to $100k” is, it shows as “Scale unclear”."
  </p>
  <p>
    <strong>"“Flat” and “unchanged” allow a small move: "</strong>
    "up to 0.5% of the start, or any where the start and the end both round to the end’s figure. Figures that are written over 0.5% apart are “Too rounded to confirm” at best. Beside “up” or “down”, both words have to be true."
  </p>
  <p>
    <strong>"Revenue and sales don’t start below zero, "</strong>
    "so “Revenue rose $500 million to $4.6 million” is flagged. That’s where no start is given and the end is above zero. Anything else may start below zero."
  </p>
  <p>
    <strong>"A closing phrase is about the figures before it, "</strong>
    "as in “, which was an increase of 11%”, if the sentence ends there and it names no other comparison. A second percentage isn’t checked."
  </p>
  <p>
    <strong>"Initials don’t end a sentence before a small letter, "</strong>
    "as in “U.K. revenue” and “Acme plc. and”. Before a capital, “U.K.” and “plc.” end any sentence that they don’t open, so write “the UK Retail segment” to keep it whole."
  </p>
  <p>
    <strong>"A move doesn’t add up beside an amount that was skipped, "</strong>
    "as in “from a restated $4.6m”, if it lacks a start or an end. Its card names that amount. One after a reason or a new subject doesn’t count."
  </p>
  <p>
    <strong>"Only tinted figures were read. "</strong>
    "It knows the usual English for a move, and gives each statement its own verdict, unless it only sets two checked shares side by side. A lone value is only tinted if a card uses it. It leaves out a compared figure that’s “for” anything but a period, and a change per share beside amounts with a scale word. Click a sentence to see which part each figure was given."
  </p>
}

view Ties() {
  <p>
    <strong>"Values are tied across the draft. "</strong>
    "A measure gets a value where it’s the subject, as in “Revenue was $4.6m”. Two are tied if they have the same unit, currency, section, period and name, apart from case, plurals, “the”, “our” and “total”. If they can’t be equal they show as “Two values”, which is neither flagged nor accepted. Forecasts, targets, causes and values with words such as “per share” or “excluding” are left out. Starts are tied to starts, unless the section names more than one comparison."
  </p>
  <p>
    <strong>"Sections and periods go by your wording. "</strong>
    "A heading starts a section, unless it only names a measure given under it. “In Europe,” or “Europe:” sets the rest of its paragraph or bullet apart, but “In summary,” doesn’t. “Q3” and “the third quarter” are different periods. A value with none shares that of the section’s first value, until a value has another, and after that it’s left out."
  </p>
  <p>
    <strong>"Shares and margins are one amount over another, "</strong>
    "by size, as in “$45.2m, or 27.5% of revenue”, “SG&A as a percentage of revenue”, “a margin of 15.6%” after a profit, and “gross margin”. A margin’s base is revenue, or failing that net revenue, net sales or sales. The sentence’s own amounts come first, and then tied values. If those clash, the share may fit any of them. It isn’t checked if an amount is missing or the base could be zero."
  </p>
  <p>
    <strong>"A part’s margin isn’t held to the whole’s figures. "</strong>
    "A margin is a part’s, or someone else’s, if its sentence opens with a part’s revenue or sales, as in “Cloud revenue” or “Sales in Europe”, or if its own subject isn’t the whole. The whole is “we”, “the company”, “the group”, or revenue, sales, a profit or a margin with no part’s name. A part’s margin never uses tied values, so it’s only checked against amounts in its own sentence. That goes for a profit’s share “of revenue” too, but not “of total revenue”. Profits and margins that follow a part’s revenue in its sentence aren’t tied to the whole’s. The next sentence starts afresh, unless its subject is “This”."
  </p>
}

view ZerosChoice() {
  <fieldset>
    <legend>"Zeros at the end of a whole number"</legend>
    for zeros in Zeros.all {
      <label>
        <input
          type="radio"
          name="zeros"
          value={zeros.name}
          checked={draft.zeros == zeros}
          on.change={draft.set_zeros(zeros)}
        />
        <span>{title_of(zeros)} <br/> <small class="muted">{example_of(zeros)}</small></span>
      </label>
    }
  </fieldset>
}
