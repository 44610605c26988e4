// Money is counted in whole dollars, as gift tables are.

pub type Amount = Int where 1 <= it <= 10_000_000_000, "Enter whole dollars, from 1 to 10 billion."

pub fn dollars(amount: Int) -> Text { "${amount.with_commas()}" }

expect dollars(1_250_000) == "$1,250,000"

// Reads an amount as a person or a spreadsheet writes it, such as 2500, $2,500 or 2,500.00.
pub fn read_amount(text: Str) -> Amount? {
  trimmed = text.trim()
  number = (trimmed.strip_prefix("$") else trimmed).trim()
  whole = number.strip_suffix(".00") else number
  amount = try Amount.of(try whole.replace(",", "").parse_digits(10))

  // A comma in the wrong place may be a slip, or a decimal mark.
  if whole.has(',') and whole != amount.with_commas() { none } else { amount }
}

test "an amount is read back as it's shown" (amount: Amount) {
  expect read_amount(dollars(amount)) == amount
}

expect read_amount(each("2500", " $ 2,500 ", "2,500.00")) == 2_500

expect read_amount(each("", "0", "-5", "25k", "25,00", "2.500", "2500.50", "99999999999999999999"))
  is none
