// A stack whose copies share their items, so that the search can save one in constant time.

pub type Stack<T: Owned> { top: Frozen<Link<T>>? = none }

type Link<T: Owned> { item: T, height: Size, below: Frozen<Link<T>>? }

pub fn Stack.new() -> Stack<T> { Stack {} }

pub fn Stack.is_empty(self) -> Bool { @top is none }

pub fn Stack.size(self) -> Size { @top?.height else 0 }

pub fn Stack.peek(self) -> read T? { (try @top).item }

pub fn Stack.push(edit self, take item: T) {
  height = @size() + 1
  @top = Frozen.of(Link { item, height, below: @top.take() })
}

pub fn Stack.pop<T: Owned + Copy>(edit self) -> T? {
  Link { item, below, .. } = (try @top.take()).into_owned()
  @top = below
  some(item)
}

pub fn Stack.bottom_first<T: Owned + Copy>(take self) -> List<T> {
  var items = List<T>()
  while @pop() is some(item) { items.push(item) }
  items.reverse()
  items
}
