// Whose memories a player's place hangs on.
import ./rebuild { Rebuild }
import ./web { Web }

// Returns the player's own turn, and then everyone they rely on at any remove, latest first.
pub fn chain(web: Web, turn: Size) -> List<Size> {
  require turn < web.memories.size
  claim result.first() == turn
  claim every link in result { link <= turn }
  claim every at in 1..result.size { result[at] < result[at - 1] }

  // Someone else is in the chain exactly when someone in the chain relies on them.
  claim every other in 0..turn {
    result.has(other) == result.any(link => web.memories[link].relies_on(other))
  }

  var links: List<Size> = [turn]
  for other in reverse 0..turn {
    invariant every link in links { other <= link <= turn }
    invariant every done in other..turn {
      links.has(done) == links.any(link => web.memories[link].relies_on(done))
    }

    if links.any(link => web.memories[link].relies_on(other)) { links.push(other) }
  }

  links
}

// The chain is the whole story: no slip or wish of anyone outside it can move the player.
pub proof fn nobody_else_matters(one: Rebuild, another: Rebuild, turn: Size) {
  require one.web == another.web, one.mind == another.mind, one.strays == another.strays
  require turn < one.size()
  require every link in chain(one.web, turn) { one.quirks[link] == another.quirks[link] }
  claim one.returned[turn] == another.returned[turn]

  links_agree(one, another, turn, turn + 1)
}

// The two rebuilds agree on each link whose turn is below `count`.
proof fn links_agree(one: Rebuild, another: Rebuild, turn: Size, count: Size) {
  spec links = chain(one.web, turn)

  require one.web == another.web, one.mind == another.mind, one.strays == another.strays
  require turn < one.size(), count <= turn + 1
  require every link in links { one.quirks[link] == another.quirks[link] }

  claim every link in 0..count {
    if links.has(link) { one.returned[link] == another.returned[link] }
  }

  if count == 0 { return }
  last = count - 1
  links_agree(one, another, turn, last)
  if links.has(last) {
    memory = one.web.memories[last]
    prove memory.first.among(one.returned) == memory.first.among(another.returned)
    prove memory.second.among(one.returned) == memory.second.among(another.returned)
  }
}
