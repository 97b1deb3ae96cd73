// Finds the items that are in a part of the page, without looking at the rest. It's an R-tree, so
// it needs no cell size, and stays balanced in whatever order items are added.

import ./collision { Rectangle }
import ./line { Point }

// A node with more entries than this is split in two.
const most_entries = 12

pub type Atlas<Item: Plain> { root: Node<Item> }

type Node<Item: Plain> = leaf(List<Entry<Item>>) | branch(List<Entry<Node<Item>>>)

// `bounds` holds all that's in `content`.
data Entry<Content: Owned> { bounds: Rectangle, content: Content }

pub fn Atlas.new() -> Atlas<Item> { Atlas { root: :leaf([]) } }

pub fn Atlas.add(edit self, bounds: Rectangle, item: Item) {
  if @root.add(bounds, item) is some(sibling) {
    first = Entry { bounds: @root.bounds(), content: replace(edit @root, :leaf([])) }
    @root = :branch([first, sibling])
  }
}

// Returns an item that `is_wanted`, of those whose bounds meet or touch an area.
pub fn Atlas.find(self, area: Rectangle, is_wanted: fn(Item) -> Bool) -> Item? {
  @root.find(area, is_wanted)
}

fn Node.find(self, area: Rectangle, is_wanted: fn(Item) -> Bool) -> Item? {
  match self {
    :leaf(items) => for item in items {
      if meet(item.bounds, area) and is_wanted(item.content) { return item.content }
    }
    :branch(children) => for child in children {
      if meet(child.bounds, area) and child.content.find(area, is_wanted) is some(item) {
        return item
      }
    }
  }

  none
}

// If the node gets too full, it gives up half of its entries, and returns them as a new node.
fn Node.add(edit self, bounds: Rectangle, item: Item) -> Entry<Node<Item>>? {
  match edit self {
    :leaf(items) => {
      items.push(Entry { bounds, content: item })
      if items.size <= most_entries { return none }
      half = split(edit items)
      Entry { bounds: bounds_of(half), content: :leaf(half) }
    }
    :branch(children) => {
      // Choosing the child that grows least would send everything to one with a huge item in it.
      center = center_of(bounds)
      edit child = children.min_by(each => (center_of(each.bounds) - center).length_squared())
        else panic("a branch has children")
      child.bounds = joined(child.bounds, bounds)
      sibling = try child.content.add(bounds, item)
      child.bounds = child.content.bounds()
      children.push(sibling)
      if children.size <= most_entries { return none }
      half = split(edit children)
      Entry { bounds: bounds_of(half), content: :branch(half) }
    }
  }
}

fn Node.bounds(self) -> Rectangle {
  match self {
    :leaf(items) => bounds_of(items)
    :branch(children) => bounds_of(children)
  }
}

// Removes and returns the far half, along the axis on which the entries are more spread out.
fn split<Content: Owned>(edit entries: List<Entry<Content>>) -> List<Entry<Content>> {
  all = bounds_of(entries)
  axis = (all.greatest - all.least).dominant_axis()
  entries.sort_by(entry => center_of(entry.bounds).component(axis))
  entries.split_off(entries.size / 2)
}

fn bounds_of<Content: Owned>(entries: [Entry<Content>]) -> Rectangle {
  var all = entries[0].bounds
  for entry in entries { all = joined(all, entry.bounds) }
  all
}

fn joined(a: Rectangle, b: Rectangle) -> Rectangle {
  Rectangle { least: a.least.min(b.least), greatest: a.greatest.max(b.greatest) }
}

fn center_of(bounds: Rectangle) -> Point { (bounds.least + bounds.greatest) / 2.0 }

fn meet(a: Rectangle, b: Rectangle) -> Bool {
  a.least.x <= b.greatest.x
    and b.least.x <= a.greatest.x
    and a.least.y <= b.greatest.y
    and b.least.y <= a.greatest.y
}
