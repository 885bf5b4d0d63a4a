// The state of `combine_latest`: the newest value of each upstream, by its slot.

// The values only become a list once every upstream has sent one. From then on a step can borrow
// that list, so an event costs the same however many upstreams there are.
internal type Latest<V: Owned + Copy> {
  slot_count: Size,
  early: Map<Size, V> = Map(),
  all: List<V>? = none,
}

Latest is Equal

internal fn Latest.new(slot_count: Size) -> Latest<V> { Latest { slot_count } }

internal fn Latest.has(self, slot: Size) -> Bool { @all is not none or @early.has(slot) }

// This is none until every upstream has sent a value.
internal fn Latest.values(self) -> [V]? { (try @all)[..] }

internal fn Latest.set(edit self, slot: Size, take value: V) {
  require slot < @slot_count

  if edit @all is some(all) {
    all[slot] = value
    return
  }

  @early[slot] = value
  if @early.size == @slot_count {
    @all = List.filled_by(@slot_count, each_slot => @early[each_slot])
    @early = Map()
  }
}
