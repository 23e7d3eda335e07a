// What a place in a round's ranking earns. Someone who didn't solve it has no place.
pub table for_place(place: Int?) -> Int {
  some(1) => 10
  some(2) => 8
  some(3) => 6
  some(4) => 5
  some(5) => 4
  some(6) => 3
  some(7) => 2
  some(_) => 1
  none    => 0
}
