// Marks a place in a search that no call gets to, which each caller has to prove. An importer's
// release gets that proof from our claims. It can't rule out a plain `panic` so deep in a search,
// and would refuse the importer's own `claim never panics`.
internal fn unreachable() -> never {
  proved require false

  panic("a search got to a place that's proved to be out of reach")
}
