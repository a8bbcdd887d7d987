// Checks that no two blocks have the same name, or list the same file.

import ./blocks { Block, FileId, Lookup, Problem }

// A mistake in the list of blocks, which could put one block's readings under another's name.
pub type Mixup =
  | repeated_name(Text)
  // One file is listed for two blocks, by the same path or through another that leads to it.
  | shared_file(path: Text, first_block: Text, second_block: Text)

Mixup is Shown {
  fn text(self) -> Text {
    match self {
      :repeated_name(name) => "two blocks are named {name}"
      :shared_file(path, first, second) => "{path} is listed for both {first} and {second}"
    }
  }
}

// A block's name, and what was found at each of its paths.
pub data Listing { name: Text, files: List<File> }
pub data File { path: Text, lookup: Lookup }

pub fn look_up_files(block: Block) -> Listing fails NoAnswer {
  claim if succeeds { lists(result, block) }

  Listing {
    name: block.name,
    files: block.files.map(path => File { path, lookup: blocks.look_up(path) }),
  }
}

pub fn Listing.first_unknown(self) -> Problem? {
  claim (result is none) == @files.all(file => file.lookup is :found(_))
  claim if result is some(problem) {
    problem is :unreadable(path, reason) and @files.has(File { path, lookup: :unknown(reason) })
  }

  for file in @files {
    if file.lookup is :unknown(reason) { return Problem.unreadable(file.path, reason) }
  }

  none
}

pub fn check_separate(listings: [Listing]) fails Mixup {
  // Paths are compared too, since a logger may create or replace a file between two lookups.
  var names = Set<Text>(), by_path = Map<Text, Text>(), by_id = Map<FileId, Text>()
  for listing in listings {
    if not names.add(listing.name) { fail Mixup.repeated_name(listing.name) }

    for file in listing.files {
      path_owner = by_path.get_or_insert(file.path, listing.name)
      if path_owner != listing.name { fail Mixup.shared_file(file.path, path_owner, listing.name) }

      :found(id) = file.lookup else continue
      id_owner = by_id.get_or_insert(id, listing.name)
      if id_owner != listing.name { fail Mixup.shared_file(file.path, id_owner, listing.name) }
    }
  }
}

// The terms of the claims above.

pub spec fn was_looked_up(file: File) -> Bool {
  any blocks.look_up(path) returned lookup { path == file.path and lookup == file.lookup }
}

pub spec fn lists(listing: Listing, block: Block) -> Bool {
  listing.name == block.name
    and listing.files.size == block.files.size
    and every i, file in listing.files { file.path == block.files[i] and was_looked_up(file) }
}
