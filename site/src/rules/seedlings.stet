// Where a seedling came from.
//
// A cross is numbered as it's sown, by how many have finished before it, and has the same number
// once it finishes too. But a tray that's tipped out never finishes, so the next cross takes its
// number. If a plant had been kept from it, the garden puts its cross on a list of tipped ones.
must not panic

import json { Json }
import ./plants { Plant }
import ./pods { Pot }

// Only this file's code reads the two numbers, and the rest asks the methods below. Claims read
// them for themselves, so that a slip in a method can't hide.
pub data Seedling {
  crosses_before: Size,
  pot: Pot,
  // Its place on the list of tipped crosses, if its tray was tipped out.
  tipped_place: Size? = none,
}

pub Seedling is Json {
  crosses_before as "cross"
  tipped_place as "tipped_out"
}

// The seedling in a pot of a tray that's growing or has finished.
pub fn Seedling.new(cross: Size, pot: Pot) -> Seedling { Seedling { crosses_before: cross, pot } }

pub fn Seedling.after_tipping_out(self, place: Size) -> Seedling {
  Seedling { ..self, tipped_place: place }
}

// What has become of a seedling's tray, and so where the garden has its cross.
pub type Source = finished(cross: Size) | growing | tipped_out(place: Size)

// It's none if a garden with this many finished crosses is yet to sow it.
pub fn Seedling.source(self, finished_crosses: Size) -> Source? {
  if @crosses_before > finished_crosses { return none }
  if @tipped_place is some(place) { return :tipped_out(place) }
  if @crosses_before < finished_crosses { :finished(@crosses_before) } else { :growing }
}

// The number that brings its tray to the bench. A tray that was tipped out has none.
pub fn Seedling.cross_number(self) -> Size? {
  if @tipped_place is none { @crosses_before } else { none }
}

// Of the trays that had one number, those that were tipped out came first, in their order.
pub fn Seedling.is_sown_before(self, other: Seedling) -> Bool {
  if @crosses_before != other.crosses_before { return @crosses_before < other.crosses_before }
  own_place = @tipped_place else return false
  if other.tipped_place is some(place) { own_place < place } else { true }
}

// A kept plant's seedling and its parents. It names them, since its cross may have no record.
pub data Origin { seedling: Seedling, mother: Plant, father: Plant }

pub fn Origin.title(self) -> Text { plants.title(@mother, @father) }

pub fn Origin.in_words(self) -> Text {
  cross = @seedling.cross_number() else return "a tray that was tipped out, {@title()}"
  "cross {cross + 1}, {@title()}"
}
