// Turns an operation, which names inodes and entries, back into a call with paths.
import ./calls { Call, Names }
import ./layout { Address, Inode, root }
import ./volume { NewEntry, Operation, Volume }

// Returns a call that performs the operation on this volume.
pub fn call_for(operation: Operation, on: Volume) -> Call {
  match operation {
    :create(new) => :create(new_path(on, new))
    :mkdir(new) => :mkdir(new_path(on, new))
    :append(file, letter) => :append(inode_path(on, file), letter)
    :truncate(file) => :truncate(inode_path(on, file))
    :link(file, new) => :link(inode_path(on, file), new_path(on, new))
    :unlink(entry) => :unlink(entry_path(on, entry))
    :rmdir(entry) => :rmdir(entry_path(on, entry))
    :rename(entry, new) => :rename(entry_path(on, entry), new_path(on, new))
  }
}

fn new_path(on: Volume, new: NewEntry) -> Names {
  var path = inode_path(on, new.directory)
  path.push(new.name)
  path
}

fn entry_path(on: Volume, entry: Address) -> Names {
  new_path(on, NewEntry { directory: on.directory_of_entry(entry), name: on.bytes[entry] })
}

// A file may have several paths, and this returns any one of them.
fn inode_path(on: Volume, inode: Inode) -> Names {
  if inode == root { return [] }
  var found: Address? = none
  on.each_entry(entry => {
    if on.inode_in(entry) == inode { found = entry }
  })

  entry_path(on, found else panic("every inode that's in use has a name"))
}
