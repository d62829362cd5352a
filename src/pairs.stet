// Lists of pairs of networks, and their pages. A pair has a direction, since the way back may be
// another.
import ./terms { Asn }

// Pairs are listed by their destination and then their source, which is the order they're found in.
pub data Pair { to: Asn, from: Asn }
pub Pair is Ordered

// One page of a list of pairs: the first `limit` that come after `after`.
pub data Window { after: Pair?, limit: Int } where limit >= 1

pub spec fn Window.rest_of(self, list: [Pair]) -> [Pair] {
  list.filter(pair => if @after is some(after) { after < pair } else { true })
}

pub spec fn Window.page_of(self, list: [Pair]) -> [Pair] {
  rest = @rest_of(list)
  rest[..min(@limit, rest.size)]
}

// A page has a `next` exactly when more pairs follow it, and that names its last pair.
pub spec fn Window.has_next(self, list: [Pair], next: Text?) -> Bool {
  rest = @rest_of(list)
  if rest.size > @limit {
    next is some(text) and parse_after(text) == rest[@limit - 1]
  } else {
    next is none
  }
}

pub fn parse_after(text: Str) -> Pair? {
  (from, to) = text.cut('-')
  Pair { from: try Asn.of(try from.to_int()), to: try Asn.of(try (try to).to_int()) }
}

fn write_after(pair: Pair) -> Text {
  claim parse_after(result) == pair

  "{pair.from}-{pair.to}"
}

// Picks out a page from a list that's never held whole. `offered` is that list so far.
pub type Pager {
  pub readonly window: Window,
  room: Int,
  last: Pair? = none,
  has_more: Bool = false,
  pub readonly offered: ProofOnly<List<Pair>> = proof_only([]),
}
  claim @room == @window.limit - @window.page_of(@offered).size
  claim @last == @window.page_of(@offered).last()
  claim @has_more == (@window.rest_of(@offered).size > @window.limit)

pub fn Pager.new(window: Window) -> Pager {
  claim result.window == window and result.offered.is_empty()

  Pager { window, room: window.limit }
}

// Is given each pair of the list in turn, and says whether it's on the page.
pub fn Pager.admits(edit self, pair: Pair) -> Bool {
  claim @window == old @window and @offered == old @offered + [pair]
  claim @window.page_of(@offered)
    == @window.page_of(old @offered) + if result { [pair] } else { [] }

  @offered = proof_only(@offered + [pair])
  if @window.after is some(after) and pair <= after { return false }
  if @room == 0 {
    @has_more = true
    return false
  }

  @room -= 1
  @last = pair
  true
}

// Returns the `after` for the next page, if there is one.
pub fn Pager.next(self) -> Text? {
  claim @window.has_next(@offered, result)

  last = try @last
  if @has_more { write_after(last) } else { none }
}

pub spec fn is_ascending(list: [Pair]) -> Bool {
  every i in 0..list.size {
    every j in 0..i { list[j] < list[i] }
  }
}

// Following `next` skips no pair and repeats none, even if the limit changes from page to page.
pub proof fn pages_join_up(list: [Pair], window: Window, next: Text?, following: Window) {
  require is_ascending(list) and window.has_next(list, next)
  claim if next is none { window.page_of(list) == window.rest_of(list) }
  claim if next is some(text) and following.after == parse_after(text) {
    window.page_of(list) + following.rest_of(list) == window.rest_of(list)
  }

  rest = window.rest_of(list)
  if next is some(text) and following.after == parse_after(text) {
    prove is_ascending(rest)
    rest_of_rest(list, window, following)
    prove rest == rest[..window.limit] + rest[window.limit..]
  }
}

proof fn rest_of_rest(list: [Pair], window: Window, following: Window) {
  require following.after is some(later) and if window.after is some(after) { after < later }
  claim following.rest_of(window.rest_of(list)) == following.rest_of(list)

  if list.last() is some(last) {
    before = list[..list.size - 1]
    rest_of_rest(before, window, following)
  }
}
