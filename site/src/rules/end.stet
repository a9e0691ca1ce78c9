// The two ends of the market. The rules know a cook only by their end, whoever is cooking there.
import math { pi }

// The near end is in the west, and the far end in the east.
pub type End = near | far

// The angle that's straight ahead from this end, into the market.
pub fn End.facing(self) -> F64 {
  if self == :near { 0.0 } else { pi }
}

pub fn End.opposite(self) -> End {
  if self == :near { :far } else { :near }
}

// One of something for each end.
pub data Both<T> { near: T, far: T }

pub fn Both.of(self, end: End) -> edit T {
  match end {
    :near => @near
    :far => @far
  }
}
