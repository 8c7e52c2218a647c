// A plain file system to compare the real one with. It keeps only a list of paths and what each
// inode holds. The bitmaps, link counts and dot entries are worked out afresh from those, so a
// volume that has the same bytes is a sound one.
import random
import ./calls { Call, Names }
import ./rejected { Rejected }
import ./samples { calls_in, made_by }
import ./volume { Volume }

type Link { path: Names, slot: Int, inode: Int }
type Node { is_directory: Bool, blocks: List<(Int, u8)> }
type Model { links: List<Link>, nodes: Map<Int, Node> }

fn Model.new() -> Model {
  Model { links: [], nodes: Map.of_pairs([(0, Node { is_directory: true, blocks: [(4, 0)] })]) }
}

fn parent_of(path: Names) -> Names { copy path[..path.size - 1] }
fn is_under(path: Names, top: Names) -> Bool { path.first_items(top.size) == top }

fn Model.inode(self, path: Names) -> Int? {
  if path.is_empty() { 0 } else { @links.first_where(link => link.path == path)?.inode }
}

fn Model.node(self, inode: Int) -> Node { @nodes.get(inode) else panic("the inode is in use") }

fn Model.inode_of_kind(self, path: Names, is_directory: Bool) -> Int? {
  inode = try @inode(path)
  if @node(inode).is_directory == is_directory { inode } else { none }
}

fn lowest_free(start: Int, end: Int, is_used: fn(Int) -> Bool) -> Int? {
  for number in start..end {
    if not is_used(number) { return number }
  }

  none
}

fn Model.free_block(self) -> Int? {
  lowest_free(4, 16, block => @nodes.any((_, node) => node.blocks.any(held => held.0 == block)))
}

fn Model.with_link(self, path: Names, inode: Int) -> Model? {
  if @inode(path) is not none { return none }
  _ = try @inode_of_kind(parent_of(path), true)
  siblings = @links.filter(link => parent_of(link.path) == parent_of(path))
  slot = try lowest_free(2, 8, slot => siblings.any(link => link.slot == slot))
  Model { ..self, links: @links + [Link { path, slot, inode }] }
}

fn Model.without_link(self, path: Names) -> Model {
  var next = Model { ..self, links: @links.filter(link => link.path != path) }
  next.nodes.retain((inode, _) => inode == 0 or next.links.any(link => link.inode == inode))
  next
}

fn Model.with_node(self, inode: Int, node: Node) -> Model {
  var next = self
  next.nodes[inode] = node
  next
}

fn Model.with_new(self, path: Names, node: Node) -> Model? {
  inode = try lowest_free(0, 8, inode => @nodes.has(inode))
  @with_node(inode, node).with_link(path, inode)
}

// Returns none if the call isn't legal.
fn Model.after(self, call: Call) -> Model? {
  match call {
    :create(path) => @with_new(path, Node { is_directory: false, blocks: [] })
    :mkdir(path) => @with_new(path, Node { is_directory: true, blocks: [(try @free_block(), 0)] })
    :append(path, letter) => {
      file = try @inode_of_kind(path, false)
      blocks = @node(file).blocks + [(try @free_block(), u8(letter))]
      if blocks.size > 2 { none } else { @with_node(file, Node { is_directory: false, blocks }) }
    }
    :truncate(path) => {
      @with_node(try @inode_of_kind(path, false), Node { is_directory: false, blocks: [] })
    }
    :link(from, to) => @with_link(to, try @inode_of_kind(from, false))
    :unlink(path) => @inode_of_kind(path, false).map(_ => @without_link(path))
    :rmdir(path) => {
      if path.is_empty() or @links.any(link => parent_of(link.path) == path) { return none }
      @inode_of_kind(path, true).map(_ => @without_link(path))
    }
    :rename(from, to) => {
      if is_under(to, from) { return none }
      var next = (try @with_link(to, try @inode(from))).without_link(from)
      for edit link in next.links {
        if is_under(link.path, from) { link.path = to + link.path[from.size..] }
      }

      next
    }
  }
}

fn Model.bytes(self) -> List<u8> {
  var bytes = List.filled(256, u8(0)), blocks_in_use: List<Int> = [0, 1, 2, 3]
  for inode, node in @nodes {
    bytes[0] += u8(128) >> inode
    bytes[32 + 4 * inode] = if node.is_directory { 2 } else { 1 }
    for index, (block, letter) in node.blocks {
      blocks_in_use.push(block)
      bytes[34 + 4 * inode + index] = u8(block)
      bytes[16 * block] = letter
    }
  }

  for block in blocks_in_use { bytes[16 + block / 8] += u8(128) >> (block % 8) }
  @put_entry(edit bytes, 0, 0, '.', 0)
  @put_entry(edit bytes, 0, 1, ':', 0)
  for link in @links {
    parent = @inode(parent_of(link.path)) else panic("every path has a parent")
    @put_entry(edit bytes, parent, link.slot, link.path[link.path.size - 1], link.inode)
    if @node(link.inode).is_directory {
      @put_entry(edit bytes, link.inode, 0, '.', link.inode)
      @put_entry(edit bytes, link.inode, 1, ':', parent)
    }
  }

  bytes
}

fn Model.put_entry(self, edit bytes: List<u8>, directory: Int, slot: Int, name: u8, inode: Int) {
  at = 16 * @node(directory).blocks[0].0 + 2 * slot
  bytes[at] = name
  bytes[at + 1] = u8(inode)
  bytes[33 + 4 * inode] += 1
}

// Returns a path that exists, or one just below it, so that many calls are legal and many aren't.
fn Model.random_path(self, edit rng: random.Rng, below_chance: F64) -> Names {
  var path = if rng.chance(0.3) { Names() } else { rng.choice(@links)?.path else Names() }
  if rng.chance(below_chance) { path.push('a' + u8(rng.below(8))) }
  path
}

fn Model.random_call(self, edit rng: random.Rng) -> Call {
  from = @random_path(edit rng, 0.1)
  to = @random_path(edit rng, 0.9)
  match rng.below(12) {
    0 | 1 => :create(to)
    2 => :mkdir(to)
    3 => :truncate(from)
    4 => :link(from, to)
    5 => :unlink(from)
    6 => :rmdir(from)
    7 => :rename(from, to)
    else => :append(from, 'A' + u8(rng.below(26)))
  }
}

test "the same calls are legal as in the plain file system, and leave the same bytes" (seed: u64) {
  var rng = random.new(seed), model = Model.new(), actual = Volume.new()
  expect actual.bytes == model.bytes()
  for _ in 0..300 {
    call = model.random_call(edit rng)
    if model.after(call) is some(next) {
      model = next
      actual = call.run(actual)
      expect actual.bytes == model.bytes()
    } else {
      expect call.run(actual) fails Rejected { .. }
    }
  }
}

// Returns the model after `mkdir -p`, and the calls that I'd have made myself.
fn Model.after_mkdir_p(self, path: Names) -> (Model, List<Call>)? {
  var next = self, made = List<Call>()
  for size in 1..=path.size {
    start = copy path[..size]
    if next.inode_of_kind(start, false) is not none { return none }
    if next.inode(start) is none {
      next = try next.after(:mkdir(start))
      made.push(:mkdir(start))
    }
  }

  (next, made)
}

test "mkdir -p leaves the same bytes as making each missing directory, anywhere in a line" (
  seed: u64,
) {
  var rng = random.new(seed), model = Model.new(), line = "", made = List<Call>()
  for _ in 0..100 {
    if rng.chance(0.8) {
      call = model.random_call(edit rng)
      model = model.after(call) else continue
      line.add("{call.text()};")
      made.push(call)
      continue
    }

    var path = model.random_path(edit rng, 0.0)
    for _ in 0..rng.below(4) { path.push('a' + u8(rng.below(3))) }
    longer = "{line}{Call.mkdir(path).text().replace(" ", " -p ")};"
    if model.after_mkdir_p(path) is some((next, more)) {
      made.extend(more)
      (model, line) = (next, longer)
      expect calls_in(line) == made and made_by(line).bytes == model.bytes()
    } else {
      expect calls_in(longer) fails Rejected { .. }
    }
  }
}
