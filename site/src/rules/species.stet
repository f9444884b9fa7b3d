import json { Json }

// The invented lemurs. Each name begins with a different letter, and all are the same length, so
// that a name is easy to find on a tree and says nothing about kinship.
pub table Species | label: Str {
  bika            | "Bika"
  dova            | "Dova"
  hazo            | "Hazo"
  jiro            | "Jiro"
  kely            | "Kely"
  mena            | "Mena"
  nofy            | "Nofy"
  rano            | "Rano"
  sira            | "Sira"
  vato            | "Vato"
}

pub Species is Json
