import ./floor { cell_at }
import ./helpers { at, empty_floor }
import ./shopper { faintest_scent }

const pot = at(20.5, 20.5)

fn one_shopper(distance: F64, craving: End?) -> Crowd {
  var crowd = Crowd()
  crowd.admit(Shopper { position: pot + at(distance, 0.0), heading: 0.0, craving }, 0)
  crowd
}

test "a cook serves only someone who's within reach and wants that cook's jollof" {
  for (distance, craving, sold) in [
    (3.9, some(End.near), 1),
    (4.0, some(End.near), 1),
    (4.1, some(End.near), 0),
    (F64.nan(), some(End.near), 0),
    (1.0, some(End.far), 0),
    (1.0, none, 0),
  ] {
    var crowd = one_shopper(distance, craving)
    crowd.serve(:near, pot, 7)
    expect (crowd.plates_sold(:near), crowd.plates_sold(:far)) == (sold, 0)
  }
}

test "someone who has eaten buys no more, however good it smells" {
  var crowd = one_shopper(0.0, :near)
  expect crowd.followers(:near) == 1
  crowd.serve(:near, pot, 7)

  aroma = Aroma(empty_floor(), cell_at(pot))
  var aromas = Both { near: aroma, far: aroma }
  tempter = each(End.all)
  aromas.of(tempter).simmer(1_000_000)
  crowd.walk(aromas, empty_floor())
  crowd.serve(tempter, pot, 8)
  expect crowd.followers(tempter) == 0
  expect crowd.visitors[0].plate == Plate { end: :near, sold_at_tick: 7 }
}

// Each cook's aroma is this strong in the five cells round `pot`, and there's none anywhere else.
fn scents(near: Size, far: Size) -> Both<Aroma> {
  aroma = Aroma(empty_floor(), cell_at(pot))
  var aromas = Both { near: aroma, far: aroma }
  aromas.near.simmer(near)
  aromas.far.simmer(far)
  aromas
}

test "a last order goes to the stronger scent that can be noticed, whichever was being followed" {
  for (near, far, seller) in [
    (0, 0, none),
    (faintest_scent - 1, faintest_scent - 2, none),
    (faintest_scent, 0, some(End.near)),
    (faintest_scent - 1, faintest_scent, some(End.far)),
    (90_001, 90_000, some(End.near)),
    (90_000, 90_000, none),
  ] {
    for craving in [none, some(End.near), some(End.far)] {
      var crowd = one_shopper(0.0, craving)
      crowd.take_last_orders(scents(near, far), 7)
      expect crowd.visitors[0].plate
        == seller.map(end => Plate { end, sold_at_tick: 7, is_last_order: true })
      expect crowd.visitors[0].shopper.craving is none
    }
  }
}

test "someone who has just stepped off the edge of a scent places no last order" {
  var crowd = one_shopper(2.0, :near)
  crowd.take_last_orders(scents(1_000_000, 0), 7)
  expect crowd.visitors[0].plate is none and crowd.followers(:near) == 0
}

test "a plate that's sold at the pot on the last tick stays, and isn't a last order" {
  var crowd = one_shopper(0.0, :near)
  crowd.serve(:near, pot, 7)
  crowd.take_last_orders(scents(0, 1_000_000), 7)
  expect crowd.visitors[0].plate == Plate { end: :near, sold_at_tick: 7 }
  expect End.all.map(end => crowd.last_orders(end)) == [0, 0]
}
