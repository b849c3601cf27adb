fn pays(from: Size, to: Size, amount: Int) -> Transfer { Transfer { from, to, amount } }

expect plan_for([], []) == []
expect plan_for([0, 0], []) == []
expect plan_for([700, -200, 0, -500], []) == [pays(1, 0, 200), pays(3, 0, 500)]

test "families whose balances cancel out settle among themselves" {
  expect plan_for([-300, -400, -500, 400, 800], [])
    == [pays(0, 4, 300), pays(1, 3, 400), pays(2, 4, 500)]
}

test "an agreed plan is kept until it stops settling everything" {
  agreed = [pays(1, 2, 100), pays(0, 3, 100)]
  expect plan_for([-100, -100, 100, 100], agreed) == agreed
  expect plan_for([-100, -101, 100, 101], agreed) == [pays(0, 2, 100), pays(1, 3, 101)]
}

test "an agreed plan with a loop is replaced at once, and not when its other transfers are made" {
  twice = [pays(0, 1, 20), pays(0, 1, 20), pays(2, 3, 5)]
  expect plan_for([-40, 40, -5, 5], twice) == [pays(0, 1, 40), pays(2, 3, 5)]
  square = [pays(0, 2, 1), pays(0, 3, 2), pays(1, 2, 4), pays(1, 3, 8), pays(4, 5, 50)]
  expect plan_for([-3, -12, 5, 10, -50, 50], square).size == 4
  chain = [pays(1, 2, 4), pays(0, 2, 1), pays(1, 3, 8)]
  expect plan_for([-1, -12, 5, 8], chain) == chain
}

test "a crowd that's too large to search is still settled" {
  var balances = List.filled_by(39, i => -(i + 1))
  balances.push(780)
  expect plan_for(balances, []) == List.filled_by(39, i => pays(Size(i), 39, i + 1))
}

// Tries every way to pass the first balance on to a later family.
fn fewest_transfers(balances: [Int]) -> Int {
  first = balances.first() else return 0
  if first == 0 { return fewest_transfers(balances[1..]) }

  var fewest = balances.size
  for other in 0..balances.size - 1 {
    var rest: List<Int> = balances[1..]
    rest[other] += first
    fewest = min(fewest, Size(1 + fewest_transfers(rest)))
  }

  fewest
}

type SmallBalance = Int where -6 <= it <= 6

test "no plan has fewer transfers" (drawn: [SmallBalance; 6]) {
  var balances = drawn.map(balance => Int(balance))
  balances.push(-balances.sum())
  expect plan_for(balances, []).size == fewest_transfers(balances)
}
