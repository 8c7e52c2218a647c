// The position that's read from two volumes is valid, and its board stands for them.
part of position

spec fn Shape.shows(self, held: Contents) -> Bool {
  @shows_inodes(held, inode_count)
    and every place in 0..place_count { @at(place) == held.named_inode(place) }
}

// Whether it has the volume's first inodes, and no others.
spec fn Shape.shows_inodes(self, held: Contents, count: Int) -> Bool {
  (every inode in 0..inode_count {
    node = if inode < count { held.nodes[inode] } else { Node {} }
    is_in(@files, inode) == (node.kind == file_kind)
      and is_in(@directories, inode) == (node.kind == directory_kind)
      and @first(inode) == node.first
      and @second(inode) == node.second
  })
    and every block in 0..block_count {
      is_in(@blocks, block)
        == (block < layout.first_data_block
          or any inode in 0..inode_count { inode < count and held.nodes[inode].has_block(block) })
    }
}

proof fn nothing_is_in_use(shape: Shape) {
  require shape == Shape {}
  claim every inode in 0..inode_count { shape.first(inode) == 0 and shape.second(inode) == 0 }
  claim every place in 0..place_count { shape.at(place) == 0 }
  claim every block in 0..block_count {
    is_in(shape.blocks, block) == (block < layout.first_data_block)
  }
}

spec fn can_stay(held: Contents, end: Contents, inode: Int) -> Bool {
  (held.is_file(inode) and end.is_file(inode))
    or (held.is_directory(inode)
      and end.is_directory(inode)
      and held.nodes[inode].first == end.nodes[inode].first)
}

spec fn is_intact(held: Contents, end: Contents, inode: Int) -> Bool {
  can_stay(held, end, inode) and held.nodes[inode].is_start_of(end.nodes[inode])
}

spec fn is_right(held: Contents, end: Contents, place: Place) -> Bool {
  held.is_named(place)
    and held.entries[place] == end.entries[place]
    and can_stay(held, end, place / slot_count)
    and can_stay(held, end, held.entries[place].inode)
}

spec fn extra_links_between(
  held: Contents,
  end: Contents,
  shape: Shape,
  goal_shape: Shape,
  inode: Int,
) -> Int {
  known = Inode.of(inode) else return 0
  wanted = if can_stay(held, end, inode) { goal_shape.names_of(known).count_ones() } else { 0 }
  max(shape.names_of(known).count_ones() - wanted, 0)
}

// Whether the first inodes have been compared, and no others.
spec fn Position.has_compared_inodes(
  self,
  held: Contents,
  end: Contents,
  goal_shape: Shape,
  count: Int,
) -> Bool {
  (every inode in 0..inode_count {
    is_in(@kept_inodes, inode) == (inode < count and can_stay(held, end, inode))
      and is_in(@spoiled, inode) == (is_in(@kept_inodes, inode) and not is_intact(held, end, inode))
  })
    and (every block in 0..block_count {
      is_in(@kept_blocks, block) == any inode in 0..inode_count {
        inode < count and is_intact(held, end, inode) and held.nodes[inode].has_block(block)
      }
    })
    and @extra_links == range_list(0, count)
      .sum(inode => extra_links_between(held, end, @shape, goal_shape, inode))
}

// Whether every entry has been compared, apart from those that are left.
spec fn Position.has_compared_names(
  self,
  held: Contents,
  end: Contents,
  goal: Goal,
  left: Places,
) -> Bool {
  every place in 0..place_count {
    is_done = not is_in(left, place) and can_stay(held, end, place / slot_count)
    is_in(@kept_names, place) == (not is_in(left, place) and is_right(held, end, place))
      and is_in(@waiting, place) == (any holder in 0..place_count { goal.waits_for(place, holder) })
      and every waiter in 0..place_count {
        goal.waits_for(waiter, place) == (is_done and held.has_name_for(place, end, waiter))
      }
  }
}

proof fn nothing_waits(goal: Goal) {
  require every holder in 0..place_count { goal.waiting_for[holder] == 0 }
  claim every holder in 0..place_count {
    every place in 0..place_count { not goal.waits_for(place, holder) }
  }
}

proof fn sound_tree_is_valid(tree: Tree, held: Contents) {
  require held.is_sound(), tree.has_shape_of(held)
  require every place in 0..place_count { held.is_named(place) or tree.spots[place] == Spot {} }
  claim tree.is_valid()
}

proof fn comparison_is_right(start: Position, goal: Goal, held: Contents, end: Contents) {
  require held.is_sound(),
    end.is_sound(),
    start.shape.shows(held),
    goal.shape.shows(end),
    goal.has_its_names()
  require start.has_compared_inodes(held, end, goal.shape, inode_count),
    start.has_compared_names(held, end, goal, 0)
  claim start.is_valid(goal) and start.board(goal).tracks(held, end)

  first = start.board(goal)
  prove first.now.has_shape_of(held) and first.goal.has_shape_of(end)
  prove every inode in 0..inode_count {
    first.keeps(inode) == can_stay(held, end, inode)
      and first.is_intact(inode) == is_intact(held, end, inode)
  }

  prove goal.has_single_waiters()
  prove every holder in 0..place_count {
    every place in 0..place_count {
      (first.now.spots[holder].holds_up == place) == goal.waits_for(place, holder)
    }
  }

  prove first.holds_up_no_more(held, end)
  sound_tree_is_valid(first.now, held)
  sound_tree_is_valid(first.goal, end)
  prove first.has_valid_records()
  prove goal.is_valid()
  prove start.shape.agrees_with(first.now)
  prove start.has_right_sets(goal)
  prove every inode in 0..inode_count {
    first.extra_links_of(inode) == extra_links_between(held, end, start.shape, goal.shape, inode)
  } by {
    links_are_counted(start, goal, inode)
  }

  prove first.keeps_no_fewer(held, end)
}
