// What an app passes to describe its orchard.

import ./varieties { Variety }

// An orchard block, and the paths of its station's files, in any order.
pub data Block {
  name: Text,
  files: List<Text>,
  // A spare logger's files, whose readings are taken for the hours that have none in `files`.
  spare_files: List<Text> = [],
}

// A block, and the varieties to judge by its chill, of which there may be none.
pub data Planting { block: Block, varieties: List<Variety> }
