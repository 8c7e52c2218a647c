// What a student needs to know to solve any puzzle.
import ./calls { Verb }

pub fn text() -> Text {
  verbs = Verb.all.map(verb => "  {"{verb.name} {verb.operands}".pad_end(20)}{verb.effect}")
  """
    The volume has 16 blocks of 16 bytes. Addresses are in hex, so 2c is byte c of
    block 2. Any byte that isn't shown is zero, and * marks a row that differs.

      block 0        the inode bitmap, a bit for each inode, from the top bit down
      block 1        the block bitmap, in the same order
      blocks 2, 3    8 inodes of 4 bytes: kind (01 file, 02 directory), link count,
                     first block and second block (00 for none)
      blocks 4 to f  data

    A directory has one block, with 8 slots of 2 bytes: a name and an inode. Slot 0
    is . and slot 1 is .., which is stored as a colon (3a). Other names are one
    letter from a to z. The root is inode 0, and is its own parent. A file has up to
    two blocks, and each holds one capital letter, in its first byte.

    The calls are:

    {verbs.join("\n")}

    `mkdir -p PATH` is short for a mkdir of each directory along PATH that's
    missing, outermost first, and counts as that many calls. If none is missing, it
    does nothing. It's refused if any name along PATH is a file, or if there isn't
    room for them all.

    A call always takes the lowest free inode, the lowest free block and the lowest
    free slot, and whatever it frees is zeroed. A link count is how many entries
    name the inode, counting . and .. too. rename adds the new name before it
    removes the old one, and a directory that moves gets a new .. entry.
    """
}

expect text().lines().all(line => line.size <= 80)
