import ./floor { cell_at }
import ./floors { at, empty_floor }

const pot = at(20.5, 20.5)

fn one_shopper(distance: F64, craving: Cook?) -> Crowd {
  var crowd = Crowd()
  crowd.admit(Shopper { position: pot + at(distance, 0.0), heading: 0.0, craving }, 0)
  crowd
}

test "a cook serves only someone who's within reach and wants that cook's jollof" {
  for (distance, craving, sold) in [
    (3.9, some(Cook.player), 1),
    (4.0, some(Cook.player), 1),
    (4.1, some(Cook.player), 0),
    (F64.nan(), some(Cook.player), 0),
    (1.0, some(Cook.rival), 0),
    (1.0, none, 0),
  ] {
    var crowd = one_shopper(distance, craving)
    crowd.serve(:player, pot, 7)
    expect (crowd.plates_sold(:player), crowd.plates_sold(:rival)) == (sold, 0)
  }
}

test "someone who has eaten buys no more, however good it smells" {
  var crowd = one_shopper(0.0, :player)
  expect crowd.followers(:player) == 1
  crowd.serve(:player, pot, 7)

  aroma = Aroma(empty_floor(), cell_at(pot))
  var aromas = Both { player: aroma, rival: aroma }
  tempter = each(Cook.all)
  aromas.of(tempter).simmer(1_000_000)
  crowd.walk(aromas, empty_floor())
  crowd.serve(tempter, pot, 8)
  expect crowd.followers(tempter) == 0
  expect crowd.visitors[0].plate == Plate { cook: :player, sold_at_tick: 7 }
}
