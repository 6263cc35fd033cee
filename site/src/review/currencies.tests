// Which signs and codes are one currency.
import ./helpers { card_headings }

test "a currency's sign and its code are one currency" {
  (sign, code) = each(
    ("HK$", "HKD "),
    ("C$", "CAD "),
    ("AU$", "AUD "),
    ("¥", "JPY "),
    ("RMB ", "CNY "),
    ("SEK ", "SEK "),
  )
  expect card_headings("Revenue rose 12% to {sign}4.6m from {code}4.1m.") == ["Revenue: Adds up"]
  expect card_headings("Revenue rose 12% to {sign}4.1m from {code}4.6m.")
    == ["Revenue: Wrong direction"]
}

test "other dollars aren't tied to US dollars, but A$ is taken for those" {
  expect card_headings("Revenue was $4.6m. Revenue was {each("AU$", "C$")}7.0m.") == []
  expect card_headings("Revenue was $4.6m. Revenue was A$7.0m.") == ["Revenue: Two values"]
}
