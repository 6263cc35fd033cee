// A figure's own brackets or minus sign, beside words that also speak of a sign.
import ./better_or_worse { outcomes }

test "net (loss) income goes by its signs" {
  expect outcomes("Net (loss) income rose to $(5.0)m from $4.0m.") == [:flagged(:direction)]
  expect outcomes("Net (loss) income fell $9.0m to $(5.0)m from $4.0m.") == [:agrees]
}
