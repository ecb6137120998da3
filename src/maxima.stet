// A row of sizes, with a tree above it that finds the first that's large enough.

// A binary tree, whose root is at 1 and whose second half has the row, padded with zeros.
pub type Maxima { nodes: List<Size> }
  claim @nodes.size % 2 == 0 and is_width(@nodes.size / 2)
  claim every node in 1..@nodes.size / 2 { is_larger_child(@nodes, node) }

spec fn is_width(width: Int) -> Bool { 0 < width <= 1 << 56 and Size(width).is_power_of_two() }

spec fn is_larger_child(nodes: [Size], node: Int) -> Bool {
  0 < node < nodes.size / 2 and nodes[node] == max(nodes[2 * node], nodes[2 * node + 1])
}

pub spec fn Maxima.row(self) -> [Size] { @nodes[@nodes.size / 2..] }

pub fn Maxima.new(sizes: [Size]) -> Maxima {
  claim result.row().size >= sizes.size
  claim every at, size in result.row() {
    size == if at < sizes.size { sizes[at] } else { 0 }
  }

  var width = 1
  while width < sizes.size { width *= 2 }

  var nodes = List<Size>.filled(2 * width, 0)
  nodes[width..width + sizes.size].copy_from(sizes)
  for node in reverse 1..width {
    invariant every done in node..width { is_larger_child(nodes, done) }

    nodes[node] = max(nodes[2 * node], nodes[2 * node + 1])
  }

  Maxima { nodes }
}

pub fn Maxima.at(self, at: Size) -> Size {
  claim at < @row().size and result == @row()[at]

  @nodes[@nodes.size / 2 + at]
}

pub fn Maxima.first_items(self, count: Size) -> List<Size> {
  claim count <= @row().size and result == @row()[..count]

  copy @nodes[@nodes.size / 2..][..count]
}

pub fn Maxima.largest(self) -> Size {
  claim every size in @row() { size <= result }
  claim @row().has(result)

  prove every node in 1..@nodes.size { @nodes[node] <= @nodes[1] } by { is_below_root(self, node) }
  proof is_in_row(self, 1)
  @nodes[1]
}

pub fn Maxima.first_at_least(self, least: Size) -> Size? {
  claim if result is some(at) { at < @row().size and @row()[at] >= least }
  claim every at in 0..(result else @row().size) { @row()[at] < least }

  if @largest() < least { return none }
  width = @nodes.size / 2
  var node = 1
  spec var level = 1
  while node < width {
    invariant is_width(level) and level <= width and level <= node < 2 * level
    invariant @nodes[node] >= least
    invariant every earlier in level..node { @nodes[earlier] < least }

    node = 2 * node + Int(@nodes[2 * node] < least)
    spec level *= 2
  }

  node - width
}

pub fn Maxima.set(edit self, at: Size, size: Size) {
  claim at < (old self).row().size and @row() == (old self).row().with_item_at(at, size)

  var node = @nodes.size / 2 + at
  @nodes[node] = size
  while node > 1 {
    invariant every other in 1..@nodes.size / 2 {
      other == node / 2 or is_larger_child(@nodes, other)
    }

    node /= 2
    largest = max(@nodes[2 * node], @nodes[2 * node + 1])
    if @nodes[node] == largest { return }
    @nodes[node] = largest
  }
}

proof fn is_below_root(tree: Maxima, node: Int) {
  require 1 <= node < tree.nodes.size
  claim tree.nodes[node] <= tree.nodes[1]

  if node > 1 { is_below_root(tree, node / 2) }
}

proof fn is_in_row(tree: Maxima, node: Int) {
  require 1 <= node < tree.nodes.size
  decreases tree.nodes.size - node
  claim tree.row().has(tree.nodes[node])

  if node < tree.nodes.size / 2 {
    is_in_row(tree, 2 * node)
    is_in_row(tree, 2 * node + 1)
  }
}
