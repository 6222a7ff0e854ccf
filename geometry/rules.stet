// Which fragments of the two solids' faces each operation keeps.

pub type Operation = union | intersection | difference

// The solid that a fragment came from. A difference takes the second away from the first.
pub type Operand = first | second

// How a fragment of one solid's surface meets the other solid. If it lies on the other's surface,
// it's aligned when the two faces look the same way, and opposed when they look at each other.
pub type Contact = outside | inside | aligned | opposed

// Gives the contact from which sides of the fragment the other solid fills.
pub table contact(fills_front: Bool, fills_back: Bool) -> Contact {
  false | false => :outside
  true  | true  => :inside
  false | true  => :aligned
  true  | false => :opposed
}

pub table keeps(operation: Operation, operand: Operand, contact: Contact) -> Bool {
  :union        | :first  | :outside or :aligned => true
  :union        | :second | :outside             => true
  :intersection | :first  | :inside or :aligned  => true
  :intersection | :second | :inside              => true
  :difference   | :first  | :outside or :opposed => true
  :difference   | :second | :inside              => true
  _             | _       | _                    => false
}

// Where faces coincide, the claims on the operations only say whose tag survives, and suppose that
// both solids' trees are right. This adds that it's never the second's face, whatever the trees
// are.
pub proof fn at_most_one_copy_survives(operation: Operation, contact: Contact) {
  require contact is :aligned | :opposed

  claim not keeps(operation, :second, contact)
}

// The wall of a hole looks the opposite way from the drill that made it.
pub fn flips(operation: Operation, operand: Operand) -> Bool {
  operation == :difference and operand == :second
}

// The rest says what the rules are for, in terms of the space on each side of a fragment. The
// claims on `union`, `intersection` and `difference` hold them to it.

// Whether a place is in the result, given which solids it's in.
spec fn holds(operation: Operation, in_first: Bool, in_second: Bool) -> Bool {
  match operation {
    :union => in_first or in_second
    :intersection => in_first and in_second
    :difference => in_first and not in_second
  }
}

// Which of the two sides of a spot on some plane a solid fills. It has a face there if it fills
// just one, and that face looks toward the other.
pub data Filling { above: Bool, below: Bool }

pub spec fn Filling.has_face_up(self) -> Bool { @below and not @above }

pub spec fn Filling.has_face_down(self) -> Bool { @above and not @below }

pub spec fn Filling.combined(self, operation: Operation, second: Filling) -> Filling {
  Filling {
    above: holds(operation, @above, second.above),
    below: holds(operation, @below, second.below),
  }
}
