pub const quarter_end = """
  Third quarter: notes for the board

  Revenue rose 12% to $4.6 million from $4.1 million, driven by three items. New customers added $0.3 million, pricing added $0.2 million and support added $40 thousand.

  Operating profit grew 25% to $0.92 million from $0.80 million. Gross margin rose 2% to 42.0% from 40.0%.

  Operating expenses increased $310k, driven by $140k from hiring and $95k from marketing, partly offset by $20k from travel.

  Cash rose to $950 thousand from $1.2 million. Net debt fell 9% to $2.1 million from $2.4 million.
  """
