import codec

// Lists the blocks that aren't all zero, without the zeros that they end in.
fn dump(volume: Volume) -> Text {
  var blocks = List<Text>()
  for block, bytes in volume.bytes.chunks(16).list() {
    last = bytes.find_last_where(byte => byte != 0) else continue
    blocks.push("{block.hex(1)}:{codec.hex(bytes[..=last])}")
  }

  blocks.join(" ")
}

fn in_root(name: Name) -> NewEntry { NewEntry { directory: root, name } }

test "a new volume has only an empty root" {
  expect dump(Volume.new()) == "0:80 1:f8 2:020204 4:2e003a"
}

test "a file, its data and a second name" {
  var volume = Volume.new()
  volume.apply(:create(in_root('a')))
  volume.apply(:append(1, 'X'))
  volume.apply(:append(1, 'Y'))
  volume.apply(:link(1, in_root('b')))
  expect dump(volume) == "0:c0 1:fe 2:0202040001020506 4:2e003a0061016201 5:58 6:59"

  volume.apply(:unlink(0x44))
  expect dump(volume) == "0:c0 1:fe 2:0202040001010506 4:2e003a0000006201 5:58 6:59"
  volume.apply(:unlink(0x46))
  expect volume == Volume.new()
}

test "moving a directory moves its link to its parent" {
  var volume = Volume.new()
  volume.apply(:mkdir(in_root('a')))
  volume.apply(:mkdir(in_root('b')))
  volume.apply(:rename(0x44, NewEntry { directory: 2, name: 'c' }))
  expect dump(volume)
    == "0:e0 1:fe 2:0203040002020500020306 4:2e003a0000006202 5:2e013a02 6:2e023a006301"

  expect volume.apply(:rename(0x46, NewEntry { directory: 1, name: 'd' })) fails :inside_itself
  expect volume.apply(:rmdir(0x46)) fails :not_empty
  volume.apply(:rmdir(0x64))
  volume.apply(:rmdir(0x46))
  expect volume == Volume.new()
}

test "a volume runs out of slots, inodes and blocks" {
  var volume = Volume.new()
  volume.apply(:mkdir(in_root('a')))
  for name in "bcdef".bytes { volume.apply(:create(in_root(name))) }
  expect volume.apply(:create(in_root('g'))) fails :directory_full

  for file in 2..7 {
    for _ in 0..2 { volume.apply(:append(file, 'X')) }
  }

  expect volume.apply(:append(2, 'X')) fails :file_full
  expect volume.apply(:mkdir(NewEntry { directory: 1, name: 'g' })) fails :no_free_block

  volume.apply(:create(NewEntry { directory: 1, name: 'g' }))
  expect volume.apply(:append(7, 'X')) fails :no_free_block
  expect volume.apply(:create(NewEntry { directory: 1, name: 'h' })) fails :no_free_inode
}
