// Each legal call leaves a sound file system.
part of contents

pub proof fn create_is_sound(before: Contents, directory: Inode, name: Name, after: Contents) {
  require before.is_sound(), before.create(directory, name) == after
  claim after.is_sound()

  prove after.has_sound_blocks()
  prove after.has_sound_inodes()
  prove after.has_sound_entries()
  prove after.has_sound_names()
  prove after.has_no_cycle()
}

pub proof fn mkdir_is_sound(before: Contents, parent: Inode, name: Name, after: Contents) {
  require before.is_sound(), before.mkdir(parent, name) == after
  claim after.is_sound()

  prove after.has_sound_blocks()
  prove after.has_sound_inodes()
  prove after.has_sound_entries()
  prove after.has_sound_names()

  // Without the new directory, a set that has its members' parents had them before too.
  new = before.free_inode() else return
  prove every set: u8 {
    if set != 0 and after.has_parents(set) { has_bit(set, root) }
  } by {
    rest = set & ~(u8(1) << new)
    prove every inode in 0..inode_count {
      has_bit(rest, inode) == (has_bit(set, inode) and inode != new)
    }

    prove before.has_parents(rest)
  }
}

pub proof fn append_is_sound(before: Contents, file: Inode, letter: Letter, after: Contents) {
  require before.is_sound(), before.append(file, letter) == after
  claim after.is_sound()

  prove after.has_sound_blocks()
  prove after.has_sound_inodes()
  prove after.has_sound_entries()
  prove after.has_sound_names()
  prove after.has_no_cycle()
}

pub proof fn truncate_is_sound(before: Contents, file: Inode, after: Contents) {
  require before.is_sound(), before.truncate(file) == after
  claim after.is_sound()

  prove after.has_sound_inodes()
  prove after.has_no_cycle()
}

pub proof fn link_is_sound(
  before: Contents,
  file: Inode,
  directory: Inode,
  name: Name,
  after: Contents,
) {
  require before.is_sound(), before.link(file, directory, name) == after
  claim after.is_sound()

  prove after.has_sound_blocks()
  prove after.has_sound_inodes()
  prove after.has_sound_entries()
  prove after.has_sound_names()
  prove after.has_no_cycle()
}

pub proof fn unlink_is_sound(before: Contents, place: Place, after: Contents) {
  require before.is_sound(), before.unlink(place) == after
  claim after.is_sound()

  prove after.has_sound_blocks()
  prove after.has_sound_inodes()
  prove after.has_sound_entries()
  prove after.has_sound_names()
  prove after.has_no_cycle()
}

pub proof fn rmdir_is_sound(before: Contents, place: Place, after: Contents) {
  require before.is_sound(), before.rmdir(place) == after
  claim after.is_sound()

  prove after.has_sound_blocks()
  prove after.has_sound_names()
  prove after.has_no_cycle()
}

pub proof fn rename_is_sound(
  before: Contents,
  from: Place,
  directory: Inode,
  name: Name,
  after: Contents,
) {
  require before.is_sound(), before.rename(from, directory, name) == after
  claim after.is_sound()

  prove after.has_sound_blocks()
  prove after.has_sound_inodes()
  prove after.has_sound_entries()
  prove after.has_sound_names()

  // A cycle would have to pass through the moved directory and its new parent. But then it'd be
  // among the directories above that parent, none of which has moved.
  moved = before.entries[from].inode

  prove every set: u8 {
    if set != 0 and after.has_parents(set) { has_bit(set, root) }
  } by {
    prove has_bit(set, set.trailing_zeros())
    if has_bit(set, moved) {
      prove every above: u8 {
        if has_bit(above, directory) and before.has_parents(above) and not has_bit(above, moved) {
          has_bit(set, root)
        }
      } by {
        both = set & above

        prove before.has_parents(both) and has_bit(both, directory)
      }
    }
  }
}

// No . or .. leads to a file.
pub proof fn file_links_are_names(before: Contents, place: Place, rest: Contents) {
  spec file = before.entries[place].inode

  require before.is_sound(), before.is_file(file), rest == before.with_entry(place, Entry {})

  claim (rest.links(file) != 0) == rest.has_name(file)
}

// Only its name and its own . lead to an empty directory.
pub proof fn empty_directory_has_no_other_links(before: Contents, place: Place, rest: Contents) {
  spec directory = before.entries[place].inode
  spec start = directory * slot_count

  require before.is_sound(), before.rmdir(place) is not none
  require rest == before
    .with_entry(place, Entry {})
    .with_entry(start + 1, Entry {})
    .with_entry(start, Entry {})

  claim rest.links(directory) == 0

  prove every other in 0..place_count {
    rest.entries[other].name == 0 or rest.entries[other].inode != before.entries[place].inode
  }
}
