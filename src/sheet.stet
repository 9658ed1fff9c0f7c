// The tags of one season, in the form that's kept from one plan to the next.
import json { Json }
import ./farm { Grade, Height, Name, Trees, Year }

pub data Sheet { year: Year, tags: List<Entry> }

// The trees of one count that are tagged for one order.
pub data Entry {
  field: Name,
  species: Name,
  height: Height,
  grade: Grade,
  order: Name,
  trees: Trees,
}

pub Sheet is Json

// An entry whose count has been found in the farm. Its order may no longer be listed.
pub data OldTag { count: Size, order: Name, trees: Trees }
