// Finds which file is at each of a block's paths, and reads a file only if it's still that one.
// Nothing else in the library touches the disk.

import io
import system
import tasks
import ./blocks { Block }
import ./problems { Problem }

// A block's name, and what was found at each of its paths. The first `main_count` are main files,
// and the rest are spare. They're in one list so that every check of a block's files covers both.
pub data Listing { name: Text, files: List<File>, main_count: Size } where main_count <= files.size

pub data File { path: Text, lookup: Lookup }

// What was found at one of a block's paths. It's `replaced` if two lookups found different files.
pub type Lookup = found(FileId) | unknown(reason: Text) | replaced

// What identifies a file, whichever path or link leads to it.
pub data FileId { device: Int, inode: Int }

// Looks up every path, and then every path again. A removed file's inode is soon given to a new
// one, so two paths only share a file if both kept that identity over the same stretch of time.
pub fn look_up_orchard(orchard: [Block]) -> List<Listing> fails NoAnswer {
  claim if succeeds { result.size == orchard.size }
  claim if succeeds {
    every i, listing in result { lists(listing, orchard[i]) }
  }

  found = orchard.map(block => look_up_files(block))
  prove every i, listing in found { lists(listing, orchard[i]) }
  found.map(listing => confirm_files(listing))
}

fn look_up_files(block: Block) -> Listing fails NoAnswer {
  claim if succeeds { lists(result, block) }

  paths = block.files + block.spare_files
  Listing {
    name: block.name,
    files: paths.map(path => File { path, lookup: look_up(path) }),
    main_count: block.files.size,
  }
}

fn confirm_files(listing: Listing) -> Listing fails NoAnswer {
  claim if succeeds {
    result.name == listing.name
      and result.files.size == listing.files.size
      and result.main_count == listing.main_count
  }

  claim if succeeds {
    every i, file in result.files {
      file.path == listing.files[i].path
        and (was_looked_up(file) or has_changed(listing.files[i], file))
    }
  }

  Listing { ..listing, files: listing.files.map(file => confirm(file)) }
}

// Looks the path up again, and keeps the file's identity only if it's still the same.
fn confirm(file: File) -> File fails NoAnswer {
  // **It's called replaced just when this lookup finds a different file.**
  claim if succeeds and file.lookup is :found(first) {
    last look_up(path) returned again
      and path == file.path
      and (result.lookup is :replaced) == (again is :found(second) and second != first)
  }

  if file.lookup is not :found(_) { return file }

  lookup = look_up(file.path)
  if lookup is :found(_) and lookup != file.lookup { return File { ..file, lookup: :replaced } }

  File { ..file, lookup }
}

pub fn look_up(path: Str) -> Lookup fails NoAnswer {
  claim before io.stat(opened) { last to_path(path) returned given and given == opened }
  claim if succeeds and result is :found(id) {
    last io.stat returned some(stat) and stat.device == id.device and stat.inode == id.inode
  }

  claim if succeeds { result is not :replaced }

  give_way()
  found = io.stat(to_path(path)) catch e { return :unknown(e.unquoted()) }
  stat = found else return :unknown(io.Error { path, reason: :missing }.unquoted())
  :found(id_of(stat))
}

// Reads the file that was looked up, and no other. One that wasn't could be another block's.
pub fn read_file(file: File) -> Text fails Problem | NoAnswer {
  claim before io.open(path) { last to_path(file.path) returned given and given == path }
  claim before io.File.read_all(opened, _) {
    last io.File.stat(opened) returned stat
      and file.lookup == :found(FileId { device: stat.device, inode: stat.inode })
  }

  claim if succeeds {
    file.lookup is :found(_)
      and last io.File.read_all returned contents
      and result == contents.utf8_lossy()
  }

  // **It's called replaced just when a different file was found there,** earlier or once it's open.
  claim (fails Problem.replaced(_))
    == (file.lookup is :replaced or any io.File.stat returned stat {
      file.lookup != :found(FileId { device: stat.device, inode: stat.inode })
    })

  claim if fails Problem.replaced(path) { path == file.path }
  claim never uses files except [io.open, io.File.stat, io.File.read_all]

  id = match file.lookup {
    :found(id) => id
    :unknown(reason) => fail Problem.unreadable(file.path, reason)
    :replaced => fail Problem.replaced(file.path)
  }

  give_way()

  {
    opened = io.open(to_path(file.path))
    if id_of(opened.stat()) != id { fail Problem.replaced(file.path) }

    // Loggers often write a degree sign in Latin-1, in the heading of a column that isn't used.
    opened.read_all().utf8_lossy()
  } catch io.Error(e) {
    if e.reason is :canceled { fail NoAnswer {} }
    fail Problem.unreadable(file.path, e.unquoted())
  }
}

fn id_of(stat: io.Stat) -> FileId { FileId { device: stat.device, inode: stat.inode } }

// File operations block the caller's thread, so this hands it back between them, once the call has
// held it for a millisecond.
fn give_way() fails NoAnswer {
  if not tasks.yield_now() { fail NoAnswer {} }
}

// The app that calls the library chooses the files, and it could read any of them itself.
fn to_path(path: Str) -> Path { system.any_path(path) }

// The terms of the claims above.

// A file has no identity but one that the system gave for its path, and is only called replaced if
// the system gave two.
spec fn was_looked_up(file: File) -> Bool {
  match file.lookup {
    :unknown(_) => true
    :found(_) => any look_up(path) returned lookup { path == file.path and lookup == file.lookup }
    :replaced => any look_up(one) returned :found(first) {
      one == file.path
        and any look_up(other) returned :found(second) { other == file.path and first != second }
    }
  }
}

// The file is called replaced, as it already was or because a new lookup found another in its
// place.
spec fn has_changed(earlier: File, file: File) -> Bool {
  file.lookup is :replaced
    and (earlier.lookup is :replaced
      or (earlier.lookup is :found(first)
        and any look_up(path) returned :found(second) { path == file.path and second != first }))
}

pub spec fn lists(listing: Listing, block: Block) -> Bool {
  listing.name == block.name
    and listing.main_count == block.files.size
    and listing.files.size == paths_of(block).size
    and every i, file in listing.files { file.path == paths_of(block)[i] and was_looked_up(file) }
}

pub spec fn paths_of(block: Block) -> [Text] { block.files + block.spare_files }
