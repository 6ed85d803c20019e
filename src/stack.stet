// A stack whose copies share their items, so that the search can save one in constant time.

pub type Stack<T: Owned> { top: Frozen<Link<T>>? = none }

type Link<T: Owned> { item: T, height: Size, below: Frozen<Link<T>>? }
  claim @height == (@below?.height else 0) + 1

// The items, from the top down.
pub spec fn Stack.items<T: Owned + Copy>(self) -> [T] {
  claim result.size == @size()
  decreases @size()

  link = @top else return []
  [link.item] + Stack { top: link.below }.items()
}

pub fn Stack.new() -> Stack<T> { Stack {} }

pub fn Stack.size(self) -> Size { @top?.height else 0 }

pub fn Stack.peek<T: Owned + Copy>(self) -> read T? {
  claim identical(result, @items().first())

  (try @top).item
}

pub fn Stack.push<T: Owned + Copy>(edit self, take item: T) {
  claim identical(@items(), [item] + (old self).items())

  height = @size() + 1
  @top = Frozen.of(Link { item, height, below: @top.take() })
}

pub fn Stack.pop<T: Owned + Copy>(edit self) -> T? {
  claim identical(result, (old self).items().first())
  claim identical(@items(), (old self).items()[min(1, (old self).size())..])

  Link { item, below, .. } = (try @top.take()).into_owned()
  @top = below
  some(item)
}

// Returns the `count` items that are nearest the top, from the top down.
pub fn Stack.top_items<T: Owned + Copy>(take self, count: Size) -> List<T> {
  claim count <= (old self).size() and identical(result, (old self).items()[..count])

  var items = List<T>()
  for _ in 0..count {
    items.push(@pop() else panic("there aren't that many items"))
  }

  items
}

pub fn Stack.bottom_first<T: Owned + Copy>(take self) -> List<T> {
  var items = List<T>()
  while @pop() is some(item) { items.push(item) }
  items.reverse()
  items
}
