// Each legal call leaves a sound file system.
part of contents

pub proof fn create_is_sound(before: Contents, directory: Inode, name: Name, after: Contents) {
  require before.is_sound(), before.create(directory, name) == after
  claim after.is_sound()

  prove after.has_sound_blocks()
  prove after.has_sound_inodes()
  prove after.has_sound_entries()
  prove after.has_sound_names()
  prove after.has_no_cycle()
}

pub proof fn mkdir_is_sound(before: Contents, parent: Inode, name: Name, after: Contents) {
  require before.is_sound(), before.mkdir(parent, name) == after
  claim after.is_sound()

  prove after.has_sound_blocks()
  prove after.has_sound_inodes()
  prove after.has_sound_entries()
  prove after.has_sound_names()

  // Without the new directory, a set that has its members' parents had them before too.
  new = before.free_inode() else return
  prove every set: u8 {
    if set != 0 and after.has_parents(set) { has_bit(set, root) }
  } by {
    rest = set & ~(u8(1) << new)
    prove every inode in 0..inode_count {
      has_bit(rest, inode) == (has_bit(set, inode) and inode != new)
    }

    prove before.has_parents(rest)
    prove has_bit(set, set.trailing_zeros())
    prove has_bit(rest, set.trailing_zeros()) or has_bit(rest, parent)
  }
}

pub proof fn append_is_sound(before: Contents, file: Inode, letter: Letter, after: Contents) {
  require before.is_sound(), before.append(file, letter) == after
  claim after.is_sound()

  prove after.has_sound_blocks()
  prove after.has_sound_inodes()
  prove after.has_sound_entries()
  prove after.has_sound_names()
  prove after.has_no_cycle()
}

pub proof fn truncate_is_sound(before: Contents, file: Inode, after: Contents) {
  require before.is_sound(), before.truncate(file) == after
  claim after.is_sound()

  prove after.has_sound_blocks()
  prove after.has_sound_inodes()
  prove after.has_sound_entries()
  prove after.has_sound_names()
  prove after.has_no_cycle()
}

pub proof fn link_is_sound(
  before: Contents,
  file: Inode,
  directory: Inode,
  name: Name,
  after: Contents,
) {
  require before.is_sound(), before.link(file, directory, name) == after
  claim after.is_sound()

  prove after.has_sound_blocks()
  prove after.has_sound_inodes()
  prove after.has_sound_entries()
  prove after.has_sound_names()
  prove after.has_no_cycle()
}

pub proof fn unlink_is_sound(before: Contents, place: Place, after: Contents) {
  require before.is_sound(), before.unlink(place) == after
  claim after.is_sound()

  prove after.has_sound_blocks()
  prove after.has_sound_inodes()
  prove after.has_sound_entries()
  prove after.has_sound_names()
  prove after.has_no_cycle()
}

pub proof fn rmdir_is_sound(before: Contents, place: Place, after: Contents) {
  require before.is_sound(), before.rmdir(place) == after
  claim after.is_sound()

  prove after.has_sound_blocks()
  prove after.has_sound_inodes()
  prove after.has_sound_entries()
  prove after.has_sound_names()
  prove after.has_no_cycle()
}

pub proof fn rename_is_sound(
  before: Contents,
  from: Place,
  directory: Inode,
  name: Name,
  after: Contents,
) {
  require before.is_sound(), before.rename(from, directory, name) == after
  claim after.is_sound()

  prove after.has_sound_blocks()
  prove after.has_sound_inodes()
  prove after.has_sound_entries()
  prove after.has_sound_names()

  // A cycle would have to pass through the moved directory and its new parent. But then it'd be
  // among the directories above that parent, none of which has moved.
  moved = before.entries[from].inode
  prove every inode in 0..inode_count {
    if before.is_directory(inode) {
      after.parent(inode) == if inode == moved { directory } else { before.parent(inode) }
    }
  }

  prove every set: u8 {
    if set != 0 and after.has_parents(set) { has_bit(set, root) }
  } by {
    prove has_bit(set, set.trailing_zeros())
    if has_bit(set, moved) {
      prove every above: u8 {
        if has_bit(above, directory) and before.has_parents(above) and not has_bit(above, moved) {
          has_bit(set, root)
        }
      } by {
        both = set & above
        prove every inode in 0..inode_count {
          has_bit(both, inode) == (has_bit(set, inode) and has_bit(above, inode))
        }

        prove before.has_parents(both) and has_bit(both, directory)
      }
    } else {
      prove before.has_parents(set)
    }
  }
}
