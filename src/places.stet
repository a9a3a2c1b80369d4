// Ways to point at a step of one run, or at a step of each. Positions count from 0.

pub type Side = author | rerun

pub fn Side.other(self) -> Side {
  if self is :author { :rerun } else { :author }
}

// One step of one of the two runs.
pub data Place { side: Side, at: Size }

// A step of each run. They may be partners, or any two steps whose results are compared.
pub data Pair { author: Size, rerun: Size }

// This step and the other run's step at `other`.
pub fn Place.beside(self, other: Size) -> Pair {
  match @side {
    :author => Pair { author: @at, rerun: other }
    :rerun => Pair { author: other, rerun: @at }
  }
}

pub fn Pair.at(self, side: Side) -> Size {
  match side {
    :author => @author
    :rerun => @rerun
  }
}

pub fn Pair.place(self, side: Side) -> Place { Place { side, at: @at(side) } }

// The author's comes first.
pub fn Pair.places(self) -> List<Place> { [@place(:author), @place(:rerun)] }
