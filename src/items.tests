import ./list_changes { Change, Compared }

// No two items are alike, so none can pass for another.
test "lists keep their own items as they're moved and packed" (changes: List<Change>) {
  var lists = Compared.new()
  for turn, change in changes {
    lists.apply(change, time => :number(turn * 100 + time))
    for id, list in lists.expected { expect lists.items.of(id) == list }
  }
}
