// Which fragments of the two solids' faces each operation keeps.

pub type Operation = union | intersection | difference

// The solid that a fragment came from. A difference takes the second away from the first.
pub type Operand = first | second

// How a fragment of one solid's surface meets the other solid. If it lies on the other's surface,
// it's aligned when the two faces look the same way, and opposed when they look at each other.
pub type Contact = outside | inside | aligned | opposed

// Gives the contact from which sides of the fragment the other solid fills.
pub table contact(fills_front: Bool, fills_back: Bool) -> Contact {
  false | false => :outside
  true  | true  => :inside
  false | true  => :aligned
  true  | false => :opposed
}

pub table keeps(operation: Operation, operand: Operand, contact: Contact) -> Bool {
  :union        | :first  | :outside or :aligned => true
  :union        | :second | :outside             => true
  :intersection | :first  | :inside or :aligned  => true
  :intersection | :second | :inside              => true
  :difference   | :first  | :outside or :opposed => true
  :difference   | :second | :inside              => true
  _             | _       | _                    => false
}

// The wall of a hole looks the opposite way from the drill that made it.
pub fn flips(operation: Operation, operand: Operand) -> Bool {
  operation == :difference and operand == :second
}

// The rest says what the rules are for, in terms of the space on each side of a fragment.

// Whether a place is in the result, given which solids it's in.
spec fn holds(operation: Operation, in_first: Bool, in_second: Bool) -> Bool {
  match operation {
    :union => in_first or in_second
    :intersection => in_first and in_second
    :difference => in_first and not in_second
  }
}

// Which of the two sides of a spot on some plane a solid fills. It has a face there if it fills
// just one, and that face looks toward the other.
pub data Filling { above: Bool, below: Bool }

pub spec fn Filling.has_face_up(self) -> Bool { @below and not @above }

pub spec fn Filling.has_face_down(self) -> Bool { @above and not @below }

pub spec fn Filling.combined(self, operation: Operation, second: Filling) -> Filling {
  Filling {
    above: holds(operation, @above, second.above),
    below: holds(operation, @below, second.below),
  }
}

// How many faces looking upward, or downward, the result gets at a spot from one of the solids.
spec fn yielded(
  operation: Operation,
  operand: Operand,
  own: Filling,
  other: Filling,
  upward: Bool,
) -> Int {
  looks_up = own.below
  meeting = if looks_up {
    contact(other.above, other.below)
  } else {
    contact(other.below, other.above)
  }

  is_kept = own.above != own.below and keeps(operation, operand, meeting)
  if is_kept and (looks_up != flips(operation, operand)) == upward { 1 } else { 0 }
}

spec fn face_count(operation: Operation, first: Filling, second: Filling, upward: Bool) -> Int {
  yielded(operation, :first, first, second, upward)
    + yielded(operation, :second, second, first, upward)
}

// The result has one face wherever its inside meets its outside, looking outward, and no others.
pub proof fn faces_bound_the_result(operation: Operation, first: Filling, second: Filling) {
  spec above = holds(operation, first.above, second.above)
  spec below = holds(operation, first.below, second.below)

  claim face_count(operation, first, second, upward: true)
    == if below and not above { 1 } else { 0 }
  claim face_count(operation, first, second, upward: false)
    == if above and not below { 1 } else { 0 }
}

pub proof fn at_most_one_copy_survives(operation: Operation, contact: Contact) {
  require contact is :aligned | :opposed

  claim not keeps(operation, :second, contact)
}

pub proof fn glued_solids_keep_no_wall(operand: Operand) {
  claim not keeps(:union, operand, :opposed)
}

// Each face of a solid is aligned with that same solid.
pub proof fn a_solid_minus_itself_keeps_nothing(operand: Operand) {
  claim not keeps(:difference, operand, :aligned)
}
