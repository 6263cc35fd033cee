import ./outline { outline_of }

// Whether each share that's read is taken for a part's, or someone else's.
fn are_parts(text: Str) -> List<Bool> { outline_of(text).shares.map(share => share.is_of_part) }

test "these margins are the whole's" {
  said = each(
    "We continue to deliver a gross margin of 45%.",
    "We have achieved a gross margin of 45%.",
    "We reported revenue of $9m, SG&A of $2m, and EPS of $1.00, with a gross margin of 45%.",
    "The company also reports a gross margin of 45%.",
    "The company, which sells tea, had a gross margin of 45%.",
    "The company's operating income was $2m, or 45% of revenue.",
    "Retail was weak and the group reported a gross margin of 45%.",
    "Services grew 8%, and gross margin came in at 45%.",
    "Revenue rose to $9m, driven by price and volume, with a gross margin of 45%.",
    "Revenue rose to $9m as we cut prices, and this gave a gross margin of 45%.",
    "Revenue rose 5% as demand improved, with a gross margin of 45%.",
    "Gross profit was $4m, which equates to a gross margin of 45%.",
    "Gross profit was $4m, translating into a gross margin of 45%.",
    "Gross profit was $4m, driven by price. That is a margin of 45%.",
    "Cost of sales was $6m, and gross profit as a percentage of revenue was 45%.",
    "Gross profit also rose to $4m, or 45% of revenue.",
    "Profit after tax was $2m, or 45% of revenue.",
    "Earnings before interest and taxes were $2m, or 45% of revenue.",
    "- 45% gross margin",
  )
  expect (said, are_parts(said)) == (said, [false])
}

test "these are a part's, or someone else's" {
  said = each(
    "We believe our peers earn a gross margin of 55%.",
    "We think Acme, as in the past, delivered a gross margin of 55%.",
    "We hear peers have a gross margin of 55%.",
    "We grew, and managed services, our newest unit, had a gross margin of 55%.",
    "We acquired Acme, which has a gross margin of 55%.",
    "The business that we bought has a gross margin of 55%.",
    "That company has a gross margin of 55%.",
    "Our Retail segment, which includes stores, reported an operating margin of 8%.",
    "Growth Markets grew 8%, with a gross margin of 25%.",
    "Retail grew 8% as we cut prices, with a gross margin of 25%.",
    "Revenue rose as Retail grew 8%, with a gross margin of 25%.",
    "Revenue was $9m, with Retail at a gross margin of 25%.",
    "Revenue was $9m, including cloud revenue of $3m, with a gross margin of 70%.",
    "Operating income was $9m, including Retail operating income of $2m, or 8% of revenue.",
    "Services grew 8%, with gross profit rising to $2m, or 25% of revenue.",
    "Services grew 8%. This gave a gross margin of 25%.",
    "With operating income of $2m, or 8% of net sales, Retail lagged.",
    "Profit before tax in Retail was $2m, with an operating margin of 8%.",
    "We reported cloud gross profit of $2m, or 70% of revenue.",
    "Segment operating margin was 8%.",
  )
  expect (said, are_parts(said)) == (said, [true])
}

test "a share of anything but a profit is no margin" {
  subject = each("Retail SG&A", "Interest income", "Loss on disposal", "Tax on profit")
  expect (subject, are_parts("{subject} was $2m, or 8% of revenue.")) == (subject, [false])
}
