test "every house has an address of its own" (seed: Int) {
  var rng = random.new(seed)
  expect Set.of(Outlook(edit rng).houses.map(house => house.address)).size == 360
}

test "a house isn't listed again until half of the town has been" {
  var rng = random.new(each(0..5)), outlook = Outlook(edit rng), last_turn = Map<Text, Int>()
  for turn in 0..3_000 {
    address = outlook.list_house(edit rng).address
    if last_turn.get(address) is some(earlier) { expect turn - earlier > 180 }
    last_turn[address] = turn
  }

  expect last_turn.size == 360 and outlook.houses.size == 360
}

test "buyers are fair on average, and a few are eccentric" {
  var rng = random.new(1)
  luck = List.filled_by(12_000, _ => draw_price(edit rng, 400_000) - 400_000)
  expect luck.all(dollars => dollars.abs() <= 16_000 or 32_000 <= dollars.abs() <= 80_000)
  expect 900 < luck.count(dollars => dollars.abs() > 16_000) < 1_100
  expect (luck.sum() / luck.size).abs() < 500
}

test price_paid {
  400_000, 0    => 400_000
  400_001, 0    => 400_100
  400_099, 0    => 400_100
  371_234, 15   => 376_900
  371_234, -200 => 297_000
  1_001, -100   => 1_000  // The offer is $900.90, and its cents count.
}

test "the fashion changes about once in 25 nights" {
  var rng = random.new(1), outlook = Outlook(edit rng), changes = 0
  for _ in 0..2_500 {
    fashion = outlook.fashion
    outlook.pass_night(edit rng)
    if outlook.fashion != fashion { changes += 1 }
  }

  expect 70 < changes < 130
}
