# Reviews

## 2027-01-08, of 8a075dc

I drove the built page in Chromium. I tried about 250 true and false sentences, with moves, lists, dates,
scales, negatives, ties and margins, and read their offers. I set cards aside and then typed around them,
reworded, copied, cut and pasted them, with Undo, New, reloads, a second tab, double clicks and emoji. I
saw no panic, lost text or wrong arithmetic on figures that were read rightly. Pasting 26,000 words took
2 s, and a key then took 0.6 s. A key in a flagged list of 100 causes took 4 s. I didn't try a phone, a
crash or full storage.

### Bugs, worst first

**1. "Rose" is accepted for a fall if a date such as "December 31, 2025" stands between the figures.**

> Revenue rose $0.5m, or 11%, from $4.6m for the year ended December 31, 2025 to $4.1m for the year ended December 31, 2026.
>
> Cash rose $2.0m, or 25%, to $10.0m at June 30, 2026 from $12.0m at December 31, 2025.
>
> Cash rose $2.0m, or 25%, to $10.0m as of June 30 from $12.0m.

- Right: each is flagged, since SPEC.md says that "rose" is never accepted for a fall. This is the usual
  wording of a US filing. With "31 December 2025" and "30 June 2026", the first two do show "Wrong direction".
- Seen: each, by itself, shows **"Adds up"**. The only hint is that one figure isn't tinted. README.md
  allows for untinted figures in general, but names no limit on dates. With no change given, as in "Cash
  rose from $10.0m at December 31, 2025 to $8.0m at June 30, 2026.", it's "Not checked".

**2. A new, false sentence is set aside without the analyst's asking.** Start with:

> Revenue was $100.0m. Gross profit was $40.0m.
>
> We had cloud revenue of $30.0m, with a gross margin of 70%.

Set "Share is off" aside. Put the caret before "We", and type "Gross margin was 70%. " a key at a time.

- Right: "1 warning" and "1 set aside", which is what pasting the same words gives. The new sentence is
  wrong, since the margin is 40%, and it's neither a copy nor a rewording. Only what was set aside may
  be hidden.
- Seen: **"No warnings" and "2 set aside"**, with no underline. It's the same if the new sentence is ended
  with a blank line, and then after a reload, where "Copy text" says just "Copied."

**3. A closing phrase with the wrong direction word gets no warning if there's no start.**

> Revenue rose $1.0m to $21.0m, a decrease of 5%.

- Right: "Wrong direction". README.md says that a closing phrase is about the figures before it, and that
  a word for a rise beside one for a fall is flagged. With "an increase" it adds up, and with ". This was
  a decrease of 5%" it's flagged.
- Seen: two "Not checked" cards and no warning, though both words are tinted. The same goes for "Revenue
  rose to $21.0m, a decrease of 5%."

**4. A sentence that's aside comes back when it's cut and pasted into or out of a list.** Start with:

> Operating expenses were $12.0m, up from $10.0m, reflecting $0.5m of restructuring charges.
>
> \- Revenue rose 12% to $4.6m from $4.1m.

Set the first card aside, cut its sentence, type "- " on a new last line, and paste.

- Right: it stays aside. README.md says that it does "if that's cut and pasted", and no word has changed.
- Seen: "1 warning" again. That also happens from a bullet to a paragraph, from item "1." to item "3.",
  and when "Headcount rose 30% to 220 from 200." is moved away from a following "This was due to hiring."

### For the owner to decide

README.md allows each of these, and I saw each. They could still hurt.

- **Should a share stay aside when its amounts change?** In "Revenue was $100.0m. Marketing was $5.0m.
  Marketing was 25% of revenue.", set the share aside and change $5.0m to $50.0m. It's still "No warnings".
- **Should a new mistake with no new value stay hidden?** With "Causes miss the total" aside, changing
  "driven by two items" to "five items" over a list of two shows nothing. With "Two values" aside for
  $100.0m and $3.0m, nor does a new "Revenue rose 25% to $3.0m from $2.4m."
- **Should pasting over the whole draft keep what's aside?** With bug 4's first sentence aside, select all
  and paste "Marketing was $12.0m, up from $10.0m, reflecting $0.5m of events." It arrives set aside.
- **Should a margin's sign count?** "Revenue was $100.0m. Operating loss was $10.0m. Operating margin was
  10%." adds up, and so does a margin of -10% on an income of $10.0m.
- **Should hedges reach so far?** "Revenue rose nearly 100% to $6.2m from $4.1m" (51%) adds up. So do "just
  over 10%" for a rise of 120%, and "just under 50%" for one of 2%.
- **Should a count from 1900 to 2100 always be a year?** "Headcount rose by 100, or 5%, to 1900 from 2,000"
  adds up.
- **Are these misreadings acceptable?** Each sentence is true but flagged, and its offers would make it false:
  - "Revenue rose to $4.6m from $4.1m, up 8% excluding acquisitions." It offers 12%. "In real terms" and
    "ex-FX" go the same way, though "organically" is left out.
  - "Revenue rose to $4.6m from $4.1m in spite of a 5% decline in volume." It offers "rise" for "decline".
  - "Interest expense rose 12% to $4.6m from $4.1m, due to a rate increase of 50 basis points." It offers
    1,200 basis points.
  - "Revenue rose $0.5m, due to a price increase of $2." It offers $500,000 for the price.
  - "Storage rose to 1.2 TB from 900 GB." It offers "fell".

## 2027-01-08, second review, of e828ee7

The code is as it was above, so those findings are still open, and I don't repeat them. I drove the built
page in Chromium, and looked where the first review didn't: ways to write a loss, currencies and units,
abbreviations, offsets, total lines, bullets pasted from Word, and the text that each offer leaves. That was
about 350 sentences.

These showed nothing wrong:

- 12,000 garbled drafts, with every card opened and 4,500 offers chosen, gave no panic, and the marks' text
  always matched the draft.
- The draft and what's aside outlasted a killed browser. With storage full, the page says that it can't save.
- A phone's screen, emulated, is laid out well. A double tap, a double click or a repeated Enter chose no
  figure unasked. I didn't try a real phone, or another browser.
- A pasted table of 300 rows, or 80 flagged bullets, took about 1 s, and a key then took 0.1 s.

### Bugs, worst first

**1. "A $2.0m net loss" is read as a profit, so "rose" is accepted for a fall, and is even offered.**

> Net income rose to a $2.0m net loss from a $1.0m profit.
>
> Net income fell to a $2.0m net loss from a $1.0m profit.

- Right: the first is "Wrong direction", and the second adds up, as they are with "a $2.0m loss". SPEC.md
  says that "rose" is never accepted for a fall.
- Seen: the first shows **"Adds up"**, with both figures tinted, so nothing hints at a misreading. The second
  is "Wrong direction". Its first offer turns it into the first sentence, and the tally into "No warnings".
- "Earnings improved to a $2.0m operating loss from a $1.0m operating profit" adds up too, and so does "EPS
  rose to a $0.20 per share loss from $0.10". The true "Net income rose $3.0m to $1.0m from a $2.0m pre-tax
  loss" is flagged.

**2. After an offset in brackets, the next cause is subtracted too.**

> Revenue rose $1.0m, driven by $4.0m from pricing (offset by $1.0m of rebates) and $2.0m from volume.

- Right: "Causes miss the total", since 4.0 − 1.0 + 2.0 is 5.0. Volume is outside the brackets.
- Seen: **"Adds up"**, with every figure tinted. With the true "rose $5.0m" it's flagged, and offers $1.0m for
  the change, or $8.0m for pricing. The false one also adds up with "(net of $1.0m of rebates)".

**3. A sentence that ends in "U.S." is read as one with the next, and a true word is offered its opposite.**

> Revenue rose 12% in the U.S. Costs fell to $3.0m from $3.3m.

- Right: no warning, and "Costs" adds up, as with "in the US." These are two true statements about two things.
- Seen: one card, "Revenue: Wrong direction". Its only offer gives "Revenue **fell** 12% in the U.S.", which
  then shows "Adds up".
- "Revenue was $4.6m in the U.S. Costs rose 50% from $2.0m." is flagged, and offers 130%. So it is with "at
  Acme Ltd." README.md's limits only name periods that end a sentence too soon.

**4. A total line that names its measure is added in as a cause.**

> Revenue rose $1.0m to $4.6m, driven by:\
> \- $0.3m from Europe\
> \- $0.2m from Asia\
> \- Total revenue growth: $0.5m

- Right: "Causes miss the total", since they come to $0.5m. README.md says that a "Total" line is passed over.
- Seen: **"Adds up"**. With the true "rose $0.5m" it's flagged, and offers $1.0m for the change, or −$0.2m for
  Europe. The true list is flagged with "Subtotal:" and "Net increase:" too, but not with "Total increase:".

**5. "A$" is taken for US dollars.**

> Revenue was A$100.0m. Marketing was US$6.5m, or 10% of revenue.

- Right: "Not checked", as with "AU$". README.md only ties amounts in one currency, and at 0.65 this is true.
- Seen: "Share is off", with offers of 6.5%, US$10.0m and A$65.0m. "Revenue was A$100.0m. Revenue was
  US$65.0m." gets "Two values", and "Revenue rose to US$70.0m from A$100.0m" gets "Wrong direction".

**6. Tonnes written as "t" are read as trillions, even beside the word "tonnes".**

> Output rose 50 tonnes to 950t from 900t.

- Right: no warning, since it's true.
- Seen: "Can't all be true", with an offer of **50,000,000,000,000** for 50. "Output rose to 950 tonnes from
  900t" is "Wrong direction". And "Output rose 100t, or 11%, to 1,000t from 1,200t", a fall, adds up.

### For the owner to decide

README.md allows each of these, mostly as a misread or untinted figure, and I saw each. They could still hurt.

- **Should an offset in other words count as a rise?** "Revenue rose $7.0m, driven by $6.0m from pricing,
  tempered by $1.0m of returns" adds up, and the true $5.0m is flagged and offered $7.0m. "Partially mitigated
  by" and "after" go the same way.
- **Should a statement say "Adds up" when an amount in it wasn't read?** "Revenue rose $0.5m, or 14%, to $4.1m"
  adds up before each of these, though it's then a fall: "from a restated $4.6m", "from Q2's $4.6m", "from
  4.6m", "(prior year: $4.6m)" and "(2025 restated: $4.6m)". This is wider than the first review's bug 1.
- **Should "$(4.0m)" be read?** "$(4.0)m" and "($4.0m)" are. "Net income fell $1.0m, or 25%, to $3.0m from
  $(4.0m)", a rise, adds up.
- **Should a list be read if its items begin with "a)", or with Word's "o" and a tab?** Under "Revenue rose
  $5.0m to $25.0m from $20.0m, driven by:", causes of $3.0m and $1.0m add up. With dashes they're flagged.
- **Should a wrong "Total" line pass?** "Total: $0.9m" under causes of $0.3m and $0.2m, for a rise of $0.5m,
  adds up.
- **Are these misreadings acceptable?** Each is true but flagged, and a figure that it offers would make it false:
  - "Revenue rose 12% year over year to $4.6m, up from $4.4m in Q2 2026." It offers 4.5%. Without "2026" there's
    no warning. "Up from $3.0m five years ago" is flagged too.
  - "Revenue rose $5.0m to $25.0m from $20.0m, driven by $3.0m from pricing. The remaining $2.0m came from
    volume." It offers $5.0m for pricing.
  - "Revenue rose $5.0m, driven by $3.0m from pricing and $2.0m from volume, beating budget by $1.0m." It offers
    $6.0m for the rise. With a wrong $1.0m from volume, it adds up.
