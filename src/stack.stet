// A stack whose copies share their items, so that the search can save one in constant time.

pub type Stack<T: Owned> { top: Frozen<Link<T>>? = none }

type Link<T: Owned> { item: T, below: Frozen<Link<T>>? }

pub fn Stack.new() -> Stack<T> { Stack {} }

pub fn Stack.is_empty(self) -> Bool { @top is none }

pub fn Stack.push(edit self, take item: T) { @top = Frozen.of(Link { item, below: @top.take() }) }

pub fn Stack.pop<T: Owned + Copy>(edit self) -> T? {
  Link { item, below } = (try @top.take()).into_owned()
  @top = below
  some(item)
}
