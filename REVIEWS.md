# Reviews

## 2027-01-08, of 8a075dc

I drove the built page in Chromium. I tried about 250 true and false sentences, with moves, lists, dates,
scales, negatives, ties and margins, and read their offers. I set cards aside and then typed around them,
reworded, copied, cut and pasted them, with Undo, New, reloads, a second tab, double clicks and emoji. I
saw no panic, lost text or wrong arithmetic on figures that were read rightly. Pasting 26,000 words took
2 s, and a key then took 0.6 s. A key in a flagged list of 100 causes took 4 s. I didn't try a phone, a
crash or full storage.

### Bugs, worst first

**1. "Rose" is accepted for a fall if a date such as "December 31, 2025" stands between the figures.**

> Revenue rose $0.5m, or 11%, from $4.6m for the year ended December 31, 2025 to $4.1m for the year ended December 31, 2026.
>
> Cash rose $2.0m, or 25%, to $10.0m at June 30, 2026 from $12.0m at December 31, 2025.
>
> Cash rose $2.0m, or 25%, to $10.0m as of June 30 from $12.0m.

- Right: each is flagged, since SPEC.md says that "rose" is never accepted for a fall. This is the usual
  wording of a US filing. With "31 December 2025" and "30 June 2026", the first two do show "Wrong direction".
- Seen: each, by itself, shows **"Adds up"**. The only hint is that one figure isn't tinted. README.md
  allows for untinted figures in general, but names no limit on dates. With no change given, as in "Cash
  rose from $10.0m at December 31, 2025 to $8.0m at June 30, 2026.", it's "Not checked".

**2. A new, false sentence is set aside without the analyst's asking.** Start with:

> Revenue was $100.0m. Gross profit was $40.0m.
>
> We had cloud revenue of $30.0m, with a gross margin of 70%.

Set "Share is off" aside. Put the caret before "We", and type "Gross margin was 70%. " a key at a time.

- Right: "1 warning" and "1 set aside", which is what pasting the same words gives. The new sentence is
  wrong, since the margin is 40%, and it's neither a copy nor a rewording. Only what was set aside may
  be hidden.
- Seen: **"No warnings" and "2 set aside"**, with no underline. It's the same if the new sentence is ended
  with a blank line, and then after a reload, where "Copy text" says just "Copied."

**3. A closing phrase with the wrong direction word gets no warning if there's no start.**

> Revenue rose $1.0m to $21.0m, a decrease of 5%.

- Right: "Wrong direction". README.md says that a closing phrase is about the figures before it, and that
  a word for a rise beside one for a fall is flagged. With "an increase" it adds up, and with ". This was
  a decrease of 5%" it's flagged.
- Seen: two "Not checked" cards and no warning, though both words are tinted. The same goes for "Revenue
  rose to $21.0m, a decrease of 5%."

**4. A sentence that's aside comes back when it's cut and pasted into or out of a list.** Start with:

> Operating expenses were $12.0m, up from $10.0m, reflecting $0.5m of restructuring charges.
>
> \- Revenue rose 12% to $4.6m from $4.1m.

Set the first card aside, cut its sentence, type "- " on a new last line, and paste.

- Right: it stays aside. README.md says that it does "if that's cut and pasted", and no word has changed.
- Seen: "1 warning" again. That also happens from a bullet to a paragraph, from item "1." to item "3.",
  and when "Headcount rose 30% to 220 from 200." is moved away from a following "This was due to hiring."

### For the owner to decide

README.md allows each of these, and I saw each. They could still hurt.

- **Should a share stay aside when its amounts change?** In "Revenue was $100.0m. Marketing was $5.0m.
  Marketing was 25% of revenue.", set the share aside and change $5.0m to $50.0m. It's still "No warnings".
- **Should a new mistake with no new value stay hidden?** With "Causes miss the total" aside, changing
  "driven by two items" to "five items" over a list of two shows nothing. With "Two values" aside for
  $100.0m and $3.0m, nor does a new "Revenue rose 25% to $3.0m from $2.4m."
- **Should pasting over the whole draft keep what's aside?** With bug 4's first sentence aside, select all
  and paste "Marketing was $12.0m, up from $10.0m, reflecting $0.5m of events." It arrives set aside.
- **Should a margin's sign count?** "Revenue was $100.0m. Operating loss was $10.0m. Operating margin was
  10%." adds up, and so does a margin of -10% on an income of $10.0m.
- **Should hedges reach so far?** "Revenue rose nearly 100% to $6.2m from $4.1m" (51%) adds up. So do "just
  over 10%" for a rise of 120%, and "just under 50%" for one of 2%.
- **Should a count from 1900 to 2100 always be a year?** "Headcount rose by 100, or 5%, to 1900 from 2,000"
  adds up.
- **Are these misreadings acceptable?** Each sentence is true but flagged, and its offers would make it false:
  - "Revenue rose to $4.6m from $4.1m, up 8% excluding acquisitions." It offers 12%. "In real terms" and
    "ex-FX" go the same way, though "organically" is left out.
  - "Revenue rose to $4.6m from $4.1m in spite of a 5% decline in volume." It offers "rise" for "decline".
  - "Interest expense rose 12% to $4.6m from $4.1m, due to a rate increase of 50 basis points." It offers
    1,200 basis points.
  - "Revenue rose $0.5m, due to a price increase of $2." It offers $500,000 for the price.
  - "Storage rose to 1.2 TB from 900 GB." It offers "fell".
