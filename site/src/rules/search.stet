// Finds the species that someone means by what they've typed.
import ./species { Species }
import ./spelling { search_key }

// Those whose names have `typed` in them, apart from capitals, accents and spacing. A whole name
// comes first, and among those, one that looks just as it was typed. The rest keep their order.
pub fn matching(offered: [Species], typed: Str) -> List<Species> {
  wanted = search_key(typed)
  offered
    .map(species => (species, search_key(species.label())))
    .filter(((_, own)) => own.folded.contains(wanted.folded))
    .sorted_by(((_, own)) => (own.folded != wanted.folded, own.look != wanted.look))
    .map(((species, _)) => species)
}
