// Finds the species that someone means by what they've typed.
import unicode
import ./a_to_z { plain }
import ./species { Species }

// Those whose names have `typed` in them, apart from capitals, accents and spacing. A whole name
// comes first, and among those, one that looks just as it was typed. The rest keep their order.
pub fn matching(offered: [Species], typed: Str) -> List<Species> {
  look = look_of(typed)
  wanted = plain(look)
  found = offered.filter(species => plain(look_of(species.label())).contains(wanted))
  found.sorted_by(species => {
    own = look_of(species.label())
    (plain(own) != wanted, own != look)
  })
}

// Texts look alike if they differ only in their spacing, or in how an accent is encoded.
fn look_of(text: Str) -> Text { unicode.nfc(unicode.words(text).join(" ")) }
