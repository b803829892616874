// One of an engine's reserve funds. Only this module can move its money.
import ./units { Price }

// The amounts are those since delivery, apart from what's left.
pub type Fund {
  pub readonly opening: Price,
  pub readonly paid_in: i128 = 0,
  pub readonly paid_out: i128 = 0,
  pub readonly shortfall: i128 = 0,
  pub readonly left: i128,
}
  // No fund goes below zero, and no money is made or lost.
  claim @left >= 0 and @opening + @paid_in == @paid_out + @left
  claim @paid_in >= 0 and @paid_out >= 0 and @shortfall >= 0

pub fn Fund.new(opening: Price) -> Fund { Fund { opening, left: opening } }

// Brings the fund up to date with all that it has earned since delivery.
pub fn Fund.earn(edit self, earnings: i128) {
  require earnings >= @paid_in

  // Later earnings don't repay a shortfall.
  claim @paid_in == earnings and @opening == old @opening
  claim @paid_out == old @paid_out and @shortfall == old @shortfall

  @left += earnings - @paid_in
  @paid_in = earnings
}

// Pays as much of a claim as the fund holds, and returns that.
pub fn Fund.pay(edit self, claimed: i128) -> i128 {
  require claimed >= 0
  claim result == min(claimed, old @left)
  claim @paid_out == old @paid_out + result and @shortfall == old @shortfall + claimed - result
  claim @paid_in == old @paid_in and @opening == old @opening

  paid = min(claimed, @left)
  @left -= paid
  @paid_out += paid
  @shortfall += claimed - paid
  paid
}

test "a fund pays what it holds, and later earnings don't repay the rest" {
  var fund = Fund.new(100)
  fund.earn(800)
  expect fund.pay(1000) == 900
  fund.earn(1080)
  expect fund.pay(30) == 30
  expect (fund.paid_in, fund.paid_out, fund.shortfall, fund.left) == (1080, 930, 100, 250)
}
