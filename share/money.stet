// Money is counted in whole dollars, as gift tables are.

pub type Amount = Int where 1 <= it <= 10_000_000_000, "Enter whole dollars, from 1 to 10 billion."

pub fn dollars(amount: Int) -> Text { "${amount.with_commas()}" }

expect dollars(1_250_000) == "$1,250,000"
