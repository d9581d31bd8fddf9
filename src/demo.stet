// A made-up gene from 300 plants, for trying the program without a file.
import random
import ./alignment { Alignment, Plant }
import ./groups { Group }
import ./letters { Letter }
import ./search

const width = 1400
const plants_per_species = 50
const bases: List<Letter> = [:a, :c, :g, :t]

const habitats = [
  ("alpine", ["Primula_minima", "Primula_hirsuta", "Primula_auricula"]),
  ("meadow", ["Primula_veris", "Primula_elatior", "Primula_vulgaris"]),
]

// Each habitat descends from one ancestor, each species from its habitat, and each plant from its
// species.
pub fn primroses() -> (Alignment, List<Group>) {
  var rng = random.new(1), plants = List<Plant>()
  ancestor = List.filled_by(width, _ => any_base(edit rng))
  for (_, species_names) in habitats {
    founder = mutated(edit rng, ancestor, 6)
    for name in species_names {
      var species = mutated(edit rng, founder, 40)
      erase(edit species, 100 + rng.below(width - 200), 3 + 3 * rng.below(10))
      for number in 1..=plants_per_species {
        plants.push(Plant {
          name: "{name}_{number.zero_pad(2)}",
          letters: read_off(edit rng, species),
        })
      }
    }
  }

  aligned = Alignment.new(plants) catch _ { panic("the demo's plants are all as wide") }
  (aligned, named_groups(aligned))
}

fn named_groups(aligned: Alignment) -> List<Group> {
  var by_habitat = List<Group>(), by_species = List<Group>()
  for (habitat, species_names) in habitats {
    members = species_names.map(name => Group { name, rows: search.as_group(aligned, name).rows })
    by_habitat.push(Group { name: habitat, rows: members.flat_map(group => group.rows) })
    by_species.append(members)
  }

  by_habitat + by_species
}

fn any_base(edit rng: random.Rng) -> Letter { bases[rng.below(bases.size)] }

// Half of the changes fall in one stretch, as they might in an intron.
fn mutated(edit rng: random.Rng, parent: [Letter], changes: Size) -> List<Letter> {
  var child = copy parent
  for change in 0..changes {
    column = if change % 2 == 0 { rng.below(width) } else { 820 + rng.below(120) }
    if child[column] != :dash { child[column] = any_base(edit rng) }
  }

  child
}

// One plant's sequence, with ragged ends and a letter that couldn't be read.
fn read_off(edit rng: random.Rng, species: [Letter]) -> List<Letter> {
  var own = mutated(edit rng, species, 4)
  own[rng.below(width)] = :n
  erase(edit own, 0, rng.below(4) * rng.below(8))
  tail = rng.below(60)
  erase(edit own, width - tail, tail)
  own
}

fn erase(edit cells: List<Letter>, first: Size, count: Size) {
  for edit cell in cells[first..first + count] { cell = :dash }
}
