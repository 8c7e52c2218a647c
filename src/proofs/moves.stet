// What each kind of change to a position's bits does to its board.
part of position

// Whether the two differ only in one inode's record, and the sets have been kept up to date.
spec fn Position.has_new_record(
  self,
  was: Position,
  goal: Goal,
  inode: Inode,
  record: Record,
) -> Bool {
  (before, after) = (was.board(goal), was.board(goal).with_record(inode, record))
  @shape.inode_bits == was.shape.inode_bits
    and @kept_names == was.kept_names
    and @waiting == was.waiting
    and (every other in 0..inode_count {
      @shape.record(other, is_in(@spoiled, other)) == after.now.records[other]
        and is_in(@kept_inodes, other) == after.keeps(other)
        and not (is_in(@shape.files, other) and is_in(@shape.directories, other))
    })
    and every block in 0..block_count {
      (had, has) = (before.now.records[inode].has_block(block), record.has_block(block))
      is_in(@shape.blocks, block) == (has or (is_in(was.shape.blocks, block) and not had))
        and is_in(@kept_blocks, block)
          == if has { after.is_intact(inode) } else { is_in(was.kept_blocks, block) and not had }
    }
}

proof fn record_changes(was: Position, next: Position, goal: Goal, inode: Inode, record: Record) {
  spec before = was.board(goal)

  require was.has_right_sets(goal),
    before.now.has_valid_records(),
    next.has_new_record(was, goal, inode, record)
  require every block in 0..block_count {
    not record.has_block(block)
      or before.now.records[inode].has_block(block)
      or not before.now.uses_block(block)
  }

  claim next.board(goal) == before.with_record(inode, record) and next.has_right_sets(goal)

  after = was.board(goal).with_record(inode, record)

  prove every block in 0..block_count { is_in(next.kept_blocks, block) == after.keeps_block(block) }
}

// Whether the two differ only in one place, whose entry no longer holds another place up.
spec fn Position.has_new_spot(self, was: Position, goal: Goal, place: Place, spot: Spot) -> Bool {
  @shape == Shape { ..was.shape, inode_bits: @shape.inode_bits }
    and @spoiled == was.spoiled
    and @kept_inodes == was.kept_inodes
    and @kept_blocks == was.kept_blocks
    and spot.holds_up is none
    and every other in 0..place_count {
      @shape.at(other) == (if other == place { spot.inode } else { was.shape.at(other) })
        and is_in(@kept_names, other)
          == (if other == place { spot.is_kept } else { is_in(was.kept_names, other) })
        and is_in(@waiting, other)
          == (is_in(was.waiting, other) and not goal.waits_for(other, place))
    }
}

proof fn spot_changes(was: Position, next: Position, goal: Goal, place: Place, spot: Spot) {
  require was.has_right_sets(goal), next.has_new_spot(was, goal, place, spot)
  claim next.board(goal) == was.board(goal).with_spot(place, spot) and next.has_right_sets(goal)

  after = was.board(goal).with_spot(place, spot)

  prove next.board(goal) == after
  prove every other in 0..place_count { is_in(next.waiting, other) == after.is_held_up(other) }
}

// A move only changes its own inode's extra links.
proof fn extra_links_after(from: Position, goal: Goal, move: Move) {
  spec before = from.board(goal)
  spec after = before.after(move)
  spec inode = before.now.subject(move)

  require from.is_valid(goal), before.now.has_room_for(move)

  claim after.is_valid() and inode != root
  claim after.extra_links() - before.extra_links() == match move {
    :create(_) | :mkdir(_) => Int(not after.keeps(inode))
    :link(_, _) => Int(before.now.links(inode) >= before.links_wanted(inode))
    :remove(_) => -Int(before.now.links(inode) > before.links_wanted(inode))
    :append(_) | :truncate(_) | :rename(_, _) => 0
  }

  claim if move is :remove(_) { after.now.has_name(inode) == (before.now.links(inode) > 1) }
  claim if move is :create(_) | :mkdir(_) {
    before.now.links(inode) == 0 and (after.keeps(inode) == (after.links_wanted(inode) > 0))
  }

  (was, next) = (from.board(goal), from.board(goal).after(move))
  subject = was.now.subject(move)
  board.stays_valid(was, move)
  board.leaves_the_rest(was, move)
  sum_differs_at(
    range_list(0, inode_count),
    subject,
    other => was.extra_links_of(other),
    other => next.extra_links_of(other),
  )
  prove if was.now.kind(subject) == free_kind { was.now.links(subject) == 0 }
  prove if was.goal.kind(subject) != free_kind { was.goal.links(subject) > 0 }
  prove next.now.has_name(subject) == (next.now.links(subject) > 0)
}
