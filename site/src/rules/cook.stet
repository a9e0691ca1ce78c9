// A cook is known by their end: `:player` has the near one, in the west, and `:rival` the far one.
import math { pi }

pub type Cook = player | rival

// The angle that's straight ahead for this cook, into the market.
pub fn Cook.facing(self) -> F64 {
  if self == :player { 0.0 } else { pi }
}

pub fn Cook.opponent(self) -> Cook {
  if self == :player { :rival } else { :player }
}

// One of something for each cook.
pub data Both<T> { player: T, rival: T }

pub fn Both.of(self, cook: Cook) -> edit T {
  match cook {
    :player => @player
    :rival => @rival
  }
}
