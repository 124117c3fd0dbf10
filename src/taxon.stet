// The names in the tree of families, genera and species.

// A place in the tree. Each holds its whole lineage, so two can be compared without a checklist.
// `unidentified` is the root, so it includes every butterfly. `not_butterfly` stands beside the
// tree, and only an answer can give it.
pub type Taxon =
  | unidentified
  | family(family: Text)
  | genus(family: Text, genus: Text)
  | species(family: Text, genus: Text, species: Text)
  | not_butterfly

pub type InTree = Taxon where it != :not_butterfly

// From the least specific to the most.
pub type Rank = unidentified | family | genus | species

pub fn Taxon.rank(self) -> Rank {
  match self {
    :unidentified | :not_butterfly => :unidentified
    :family(_) => :family
    :genus(_, _) => :genus
    :species(_, _, _) => :species
  }
}

// How many levels this is below the root.
pub fn Taxon.depth(self) -> Int { Int(@rank()) }

// Returns whether `other` is this taxon or lies below it.
pub fn Taxon.includes(self, other: Taxon) -> Bool {
  claim result == other.lineage().has(self)

  match self {
    :unidentified => other != :not_butterfly
    :family(family) => match other {
      :unidentified | :not_butterfly => false
      :family(its_family) | :genus(its_family, _) | :species(its_family, _, _) =>
        its_family == family
    }
    :genus(family, genus) => match other {
      :unidentified | :not_butterfly | :family(_) => false
      :genus(its_family, its_genus) | :species(its_family, its_genus, _) =>
        its_family == family and its_genus == genus
    }
    :species(_, _, _) | :not_butterfly => other == self
  }
}

// Returns the taxa from the root down to this one.
pub fn Taxon.lineage(self) -> List<Taxon> {
  match self {
    :unidentified | :not_butterfly => [self]
    :family(_) => [:unidentified, self]
    :genus(family, _) => [:unidentified, :family(family), self]
    :species(family, genus, _) => [:unidentified, :family(family), :genus(family, genus), self]
  }
}

// The scientific name, such as "Pieridae", "Pieris" or "Pieris rapae".
pub fn Taxon.name(self) -> Text {
  match self {
    :unidentified => "Unidentified"
    :family(family) => family
    :genus(_, genus) => genus
    :species(_, genus, species) => "{genus} {species}"
    :not_butterfly => "Not a butterfly"
  }
}

// Sorts each group just before its members, and the unidentified last.
pub fn Taxon.sort_key(self) -> (Bool, List<Text>) {
  (self == :unidentified, @lineage().map(group => group.name()))
}
