pub const quarter_end = """
  Third quarter: notes for the board

  Revenue rose 12% to $4.6 million from $4.1 million, driven by three items. New customers added $0.3 million, pricing added $0.2 million and support added $40 thousand.

  Operating profit grew 25% to $0.92 million from $0.80 million. Gross margin rose 2% to 42.0% from 40.0%.

  Operating expenses increased $310k, driven by $140k from hiring and $85k from marketing, partly offset by $20k from travel.

  Cash rose to $950 thousand from $1.2 million. Net debt fell 9% to $2.1 million from $2.4 million.
  """

const annual_report = """
  Results of operations

  Net sales increased $212 million, or 9%, to $2.56 billion in 2026, compared with $2.35 billion in 2025. The increase was driven by four factors:
  - Higher volume: $148 million
  - Pricing: $91 million
  - Offset by currency: $27 million

  Operating margin was 14.2%, down 130 basis points from 15.5%, due to 90 basis points from freight and 60 basis points from wages.

  Long-term debt fell $350 million to $1.15 million from $1.50 billion.

  Diluted earnings per share were $3.12 (2025: $3.40), an increase of 8%.
  """

const close_calls = """
  These look wrong, but could be right

  Bookings rose 14% to $4.6 million from $4.1 million. Costs grew $5 million, driven by $2 million from wages and $2 million from rent.

  These look right, but can’t be

  Billings rose $0.4 million, or 14%, to $4.6 million from $4.1 million. Churn fell 1% to 3.0% from 4.0%.

  And this one could go either way

  Backlog rose to $4.6 million from $5 million.
  """

pub table Example | title: Str            | text: Str {
  board           | "Notes for the board" | quarter_end
  report          | "An annual report"    | annual_report
  puzzles         | "Close calls"         | close_calls
}
