// Checks that no two blocks have the same name, or list the same file.
//
// The crate orders a call's kinds of failure by the names of their modules, and an app can see that
// order. So this module's name has to sort before that of requests.stet.

import ./listings { File, FileId, Listing }

// A mistake in the list of blocks, which could put one block's readings under another's name.
pub type Mixup =
  | repeated_name(Text)
  // One file is listed for two blocks, by the same path or through another that leads to it.
  | shared_file(path: Text, first_block: Text, second_block: Text)

Mixup is Shown {
  fn text(self) -> Text {
    match self {
      :repeated_name(name) => "two blocks are named {name}"
      :shared_file(path, first, second) => "{path} is listed for both {first} and {second}"
    }
  }
}

// The name of the block that lists each file.
type ByPath = Map<Text, Text>
type ById = Map<FileId, Text>

pub fn check_separate(listings: [Listing]) fails Mixup {
  // **Two blocks that have a name or a file in common are refused, and no others are.**
  claim succeeds == every i in 0..listings.size {
    every j in 0..i { are_separate(listings[j], listings[i]) }
  }

  // Paths are compared too, since a logger may create or replace a file between two lookups.
  var names = Set<Text>(), by_path: ByPath = Map(), by_id: ById = Map()
  for i, listing in listings {
    invariant every name: Text {
      names.has(name) == any j in 0..i { listings[j].name == name }
    }

    invariant every j in 0..i {
      every k in 0..j { are_separate(listings[k], listings[j]) }
    }

    invariant are_all_owned(listings, i, by_path, by_id)
    invariant are_owners_right(listings, i, by_path, by_id)

    if not names.add(listing.name) { fail Mixup.repeated_name(listing.name) }

    for n, file in listing.files {
      invariant are_all_owned(listings, i, by_path, by_id)
      invariant every m in 0..n { is_owned(listing.files[m], listing.name, by_path, by_id) }
      invariant are_owners_right(listings, i + 1, by_path, by_id)

      path_owner = by_path.get_or_insert(file.path, listing.name)
      if path_owner != listing.name { fail Mixup.shared_file(file.path, path_owner, listing.name) }

      :found(id) = file.lookup else continue
      id_owner = by_id.get_or_insert(id, listing.name)
      if id_owner != listing.name { fail Mixup.shared_file(file.path, id_owner, listing.name) }
    }
  }
}

// The terms of the claims above.

spec fn are_separate(a: Listing, b: Listing) -> Bool {
  a.name != b.name and every one in a.files {
    every other in b.files { not is_same_file(one, other) }
  }
}

spec fn is_same_file(a: File, b: File) -> Bool {
  a.path == b.path or (a.lookup is :found(_) and a.lookup == b.lookup)
}

spec fn is_owned(file: File, name: Str, by_path: ByPath, by_id: ById) -> Bool {
  by_path.get(file.path) == name and if file.lookup is :found(id) { by_id.get(id) == name }
}

// Each file of the first `count` blocks is recorded as that block's.
spec fn are_all_owned(listings: [Listing], count: Int, by_path: ByPath, by_id: ById) -> Bool {
  every i in 0..min(count, listings.size) {
    every file in listings[i].files { is_owned(file, listings[i].name, by_path, by_id) }
  }
}

// Each recorded owner is one of the first `count` blocks, and lists that file.
spec fn are_owners_right(listings: [Listing], count: Int, by_path: ByPath, by_id: ById) -> Bool {
  end = min(count, listings.size)
  paths_are_right = every path, owner in by_path {
    any i in 0..end {
      listings[i].name == owner and any file in listings[i].files { file.path == path }
    }
  }

  paths_are_right and every id, owner in by_id {
    any i in 0..end {
      listings[i].name == owner and any file in listings[i].files { file.lookup == :found(id) }
    }
  }
}
