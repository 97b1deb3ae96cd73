// Finds the items that are in a part of the page, without looking at the rest. It's an R-tree, so
// it needs no cell size, and stays balanced in whatever order items are added.

import ./bounds { Bounds, Vicinity }
import ./collision { CharacterBox }
import ./line { Point }

// A node with more entries than this is split in two.
const most_entries = 12

pub type Atlas<Item: Plain> { root: Node<Item> }

type Node<Item: Plain> = leaf(List<Entry<Item>>) | branch(List<Entry<Node<Item>>>)

// `bounds` holds all that's in `content`.
data Entry<Content: Owned> { bounds: Bounds, content: Content }

pub fn Atlas.new() -> Atlas<Item> { Atlas { root: :leaf([]) } }

pub fn Atlas.add(edit self, bounds: Bounds, item: Item) {
  if @root.add(bounds, item) is some(sibling) {
    first = Entry { bounds: @root.bounds(), content: replace(edit @root, :leaf([])) }
    @root = :branch([first, sibling])
  }
}

// Returns an item that `is_wanted` by one of the area's boxes. Each item is offered to every box
// that it's near enough to, and to few others.
pub fn Atlas.find(self, area: Vicinity, is_wanted: fn(Item, CharacterBox) -> Bool) -> Item? {
  @root.find(area, is_wanted)
}

fn Node.find(self, area: Vicinity, is_wanted: fn(Item, CharacterBox) -> Bool) -> Item? {
  match self {
    :leaf(items) => for item in items {
      if area.any_near(item.bounds, box => is_wanted(item.content, box)) { return item.content }
    }
    :branch(children) => for child in children {
      if area.any_near(child.bounds, _ => true)
          and child.content.find(area, is_wanted) is some(item) {
        return item
      }
    }
  }

  none
}

// If the node gets too full, it gives up half of its entries, and returns them as a new node.
fn Node.add(edit self, bounds: Bounds, item: Item) -> Entry<Node<Item>>? {
  match edit self {
    :leaf(items) => {
      items.push(Entry { bounds, content: item })
      if items.size <= most_entries { return none }
      half = split(edit items)
      Entry { bounds: bounds_of(half), content: :leaf(half) }
    }
    :branch(children) => {
      // Choosing the child that grows least would send everything to one with a huge item in it.
      center = center_of(bounds)
      edit child = children.min_by(each => (center_of(each.bounds) - center).length_squared())
        else panic("a branch has children")
      child.bounds = child.bounds.joined(bounds)
      sibling = try child.content.add(bounds, item)
      child.bounds = child.content.bounds()
      children.push(sibling)
      if children.size <= most_entries { return none }
      half = split(edit children)
      Entry { bounds: bounds_of(half), content: :branch(half) }
    }
  }
}

fn Node.bounds(self) -> Bounds {
  match self {
    :leaf(items) => bounds_of(items)
    :branch(children) => bounds_of(children)
  }
}

// Removes and returns the far half, along the axis on which the entries are more spread out.
fn split<Content: Owned>(edit entries: List<Entry<Content>>) -> List<Entry<Content>> {
  all = bounds_of(entries).upright
  axis = (all.greatest - all.least).dominant_axis()
  entries.sort_by(entry => center_of(entry.bounds).component(axis))
  half = entries.split_off(entries.size / 2)
  entries.shrink_to_fit()  // Along a path, nothing more is added to one of the halves.
  half
}

fn bounds_of<Content: Owned>(entries: [Entry<Content>]) -> Bounds {
  var all = entries[0].bounds
  for entry in entries { all = all.joined(entry.bounds) }
  all
}

fn center_of(bounds: Bounds) -> Point { (bounds.upright.least + bounds.upright.greatest) / 2.0 }
