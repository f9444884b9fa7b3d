// Deals out the invented portraits.
import crc
import ../rules/species { Species, invented }
import ../rules/tree { Tree }

// There's one for each invented lemur, in their order.
pub type FaceNumber = Int where 0 <= it < 10

// A real species borrows a face that no other in the drawing has. Where it can, it takes the one
// that its name leads to, so that it tends to look the same from one tree to the next.
pub fn face_of(species: Species, among: Tree) -> FaceNumber {
  if invented.find(species) is some(own) { return own }

  var free = List.filled_by(invented.size, number => number)
  for member in among.members() {
    wish = Int(crc.crc32(0, member.label())) % invented.size
    face = free.remove(free.find_where(number => number >= wish) else 0)
    if member == species { return face }
  }

  panic("only a tree's own species are drawn")
}
