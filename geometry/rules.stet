// Which fragments of the two solids' faces each operation keeps.

pub type Operation = union | intersection | difference

// The solid that a fragment came from. A difference takes the second away from the first.
pub type Operand = first | second

// How a fragment of one solid's surface meets the other solid. If it lies on the other's surface,
// it's aligned when the two faces look the same way, and opposed when they look at each other.
pub type Contact = outside | inside | aligned | opposed

// Gives the contact from which sides of the fragment the other solid fills.
pub table contact(fills_front: Bool, fills_back: Bool) -> Contact {
  false | false => :outside
  true  | true  => :inside
  false | true  => :aligned
  true  | false => :opposed
}

pub table keeps(operation: Operation, operand: Operand, contact: Contact) -> Bool {
  :union        | :first  | :outside or :aligned => true
  :union        | :second | :outside             => true
  :intersection | :first  | :inside or :aligned  => true
  :intersection | :second | :inside              => true
  :difference   | :first  | :outside or :opposed => true
  :difference   | :second | :inside              => true
  _             | _       | _                    => false
}

// The wall of a hole looks the opposite way from the drill that made it.
pub fn flips(operation: Operation, operand: Operand) -> Bool {
  operation == :difference and operand == :second
}
