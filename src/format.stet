// How all three commands write a figure.

pub fn amount(value: i128) -> Text { value.text().with_commas() }

// To the nearest whole number, with a half going up.
pub fn mean(total: i128, count: Int) -> Text { amount((total + count / 2) / count) }

pub fn trial_number(trial: Int?) -> Text {
  if trial is some(number) { "{number}" } else { "-" }
}

expect mean(2_469_135, 2) == "1,234,568"
