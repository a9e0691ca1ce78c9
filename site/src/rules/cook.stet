pub type Cook = player | rival

pub fn Cook.opponent(self) -> Cook {
  if self == :player { :rival } else { :player }
}

// One of something for each cook.
pub data Both<T> { player: T, rival: T }

pub fn Both.of(self, cook: Cook) -> edit T {
  match cook {
    :player => @player
    :rival => @rival
  }
}
