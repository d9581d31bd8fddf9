// Finds plants and groups by a part of their names, for the keys /, 1 and 2.
import ./alignment { Alignment }
import ./groups { Group }
import ./naming { search_key }

// Whether a name has this text in it, in any case.
pub fn is_found(name: Str, text: Str) -> Bool { search_key(name).contains(search_key(text)) }

// The plants whose names have this text in them, as a group that's named for the text.
pub fn as_group(aligned: Alignment, text: Str) -> Group {
  claim every row, plant in aligned.plants { result.rows.has(row) == is_found(plant.name, text) }

  rows = aligned.all_rows().filter(row => is_found(aligned.plants[row].name, text))
  Group { name: "*{text}*", rows }
}

// The rows of the plants whose names have this text in them: as the whole name, then as the first
// word, and then anywhere else.
pub fn ranked_rows(aligned: Alignment, text: Str) -> List<Size> {
  claim every row, plant in aligned.plants { result.has(row) == is_found(plant.name, text) }
  claim every index, row in result { not result[..index].has(row) }

  // A name that's typed in full never leads to a plant with another.
  claim every plant in aligned.plants {
    if search_key(plant.name) == search_key(text) {
      result.first() is some(row) and search_key(aligned.plants[row].name) == search_key(text)
    }
  }

  wanted = search_key(text)
  keys = aligned.plants.map(plant => search_key(plant.name))
  found = aligned.all_rows().filter(row => keys[row].contains(wanted))
  whole = found.filter(row => keys[row] == wanted)
  partial = found.filter(row => keys[row] != wanted)
  whole + partial.sorted_by(row => keys[row].words().first() != wanted)
}

// The groups whose names have this text in them. One that has it as its whole name comes first.
pub fn ranked_groups(named: [Group], text: Str) -> List<Group> {
  claim every group in named { result.has(group) == is_found(group.name, text) }

  // A name that's typed in full never leads to a group with another.
  claim every group in named {
    if search_key(group.name) == search_key(text) {
      result.first() is some(first) and search_key(first.name) == search_key(text)
    }
  }

  wanted = search_key(text)
  found = named.filter(group => is_found(group.name, text))
  found.sorted_by(group => search_key(group.name) != wanted)
}
