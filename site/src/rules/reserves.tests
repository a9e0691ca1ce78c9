test "a cook who always fans flat out tires, and soon runs out of peppers" {
  wish = Sweep { angle: 0.0, power: 100, has_pepper: true }
  var reserves = Reserves(), managed = List<(Int, Bool)>()
  for _ in 0..5 {
    sweep = reserves.limit(wish)
    managed.push((sweep.power, sweep.has_pepper))
    reserves.pay_for(wish)
  }

  expect managed == [(100, true), (100, true), (60, false), (55, false), (55, false)]
}

test "gentle sweeps win energy back, up to the limit" {
  var reserves = Reserves(), energies = List<Int>()
  for power in [100, 20, 20] {
    reserves.pay_for(Sweep { angle: 0.0, power })
    energies.push(reserves.energy)
  }

  expect energies == [105, 140, 150] and reserves.peppers == 2
}
