// Small pieces of text that the screen and the statement share.

// As in "+1,200" or "-40".
pub fn signed(amount: Int) -> Text {
  if amount > 0 { "+{amount.with_commas()}" } else { amount.with_commas() }
}

expect [signed(1_200), signed(0), signed(-40)] == ["+1,200", "0", "-40"]
