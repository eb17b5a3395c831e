// Finds the longest run of overs that some bowlers can bowl between them. If one of them is kept
// for last, it looks only for a run of all the overs that ends with that bowler.
//
// Both searches first list the states that a bowler can be in, and make tables of what one bowler
// could do from each. They then try every order, apart from those that they've tried in another
// form, or in which the tables show that too few overs are left to bowl.

import ./allowance { Allowance }

// A bowler's allowance after the present over, which may have begun, if they bowl it and if they
// don't. The first is none if they may not bowl it.
pub data Candidate { if_bowling: Allowance?, if_missing: Allowance, takes_place: Bool = false }

// Bowlers are given by their index. `safe` is all who can start a longest run, and `order` is the
// longest run that takes the lowest index that it can in each over.
pub data Run { safe: List<Int>, order: List<Int> }

const no_run = Run { safe: [], order: [] }

pub data OutOfSteps {}

// An index into a search's states.
type Id = u32

// An allowance, as the states that it leads to.
data State { bowled: Id?, missed: Id, takes_place: Bool }

// The most overs that one bowler could have out of some number, if others bowled the rest.
data Outlook { most: u16 = 0, most_without_place: u16 = 0 }

// The bowlers' states, the free places, the overs that are still to be covered, and the index of
// any bowler who is kept for the last of them. A search may keep millions, so they're small.
data Position { bowlers: List<Id>, places: u16, overs: u16, last: u32? }

// Each over takes one place at most, so any more make no difference.
fn Position.new(take bowlers: List<Id>, places: Int, overs: u16, last: u32?) -> Position {
  Position { bowlers, places: u16(min(places, overs)), overs, last }
}

// Each table is indexed by a number of overs, and then by state.
type Search {
  states: List<State> = [],
  outlooks: List<List<Outlook>> = [],
  // The outlooks of a bowler who has to have the last of those overs, with a count of 0 if they
  // can't. It's empty unless a bowler is kept for last.
  kept_outlooks: List<List<Outlook>> = [],
  alike: List<List<Id>> = [],  // The first state that could bowl in just the same patterns.
  answers: Map<Position, Bool> = Map(),
  steps_left: Int,
}

// A run has at most `overs`. With `last`, it has all of them and ends with that bowler, or else
// it's empty. A step is a look at one bowler's state, for one over.
pub fn longest_run(
  candidates: [Candidate],
  places: Int,
  overs: u16,
  max_steps: Int,
  last: u32? = none,
) -> Run fails OutOfSteps {
  claim if succeeds and last is some(kept) and result.order.last() is some(index) {
    index == kept and result.order.size == overs
  }

  var search = Search { steps_left: max_steps }
  var position = Position.new(search.add_states(candidates, overs), places, overs, last)
  search.outlooks = outlook_table(search.states, overs, is_kept: false)
  if last is not none {
    search.kept_outlooks = outlook_table(search.states, overs, is_kept: true)
  }

  search.alike = alike_table(search.states, overs)

  while not search.can_cover(position) {
    if last is not none { return no_run }  // A shorter run wouldn't reach the last over.
    position.overs -= 1
  }

  search.first_run(position)
}

// The overs have to be ones that can be covered.
fn Search.first_run(edit self, start: Position) -> Run {
  claim if succeeds { result.order.size == start.overs }
  claim if succeeds and start.last is some(last) and result.order.last() is some(index) {
    index == last
  }

  var position = copy start
  everyone = List.filled_by(position.bowlers.size, index => index)
  safe = everyone.filter(index => @is_safe(position, index))
  var order = List<Int>()
  while position.overs > 0 {
    invariant order.size + position.overs == start.overs and position.last == start.last
    invariant if position.overs == 0 and start.last is some(last) and order.last() is some(latest) {
      latest == last
    }

    index =
      everyone.find_where(each => @is_safe(position, each)) else panic("the overs can be covered")
    order.push(index)
    position = @after(position, index) else panic("the bowler is safe")
  }

  Run { safe, order }
}

fn Search.spend(edit self, steps: Size) {
  if steps > @steps_left { fail OutOfSteps {} }
  @steps_left -= steps
}

// Lists every state that the candidates can reach, and returns those that they start in.
fn Search.add_states(edit self, candidates: [Candidate], overs: Int) -> List<Id> {
  var found = Found { overs }
  starts = candidates.map(each => found.state(each.if_bowling, each.if_missing, each.takes_place))
  while @states.size < found.allowances.size {
    @spend(overs)  // This pays for the state's outlooks, before they take any memory.
    next = found.allowances[@states.size]
    @states.push(found.state(next.after_bowling(), next.after_missing(), next.takes_place()))
  }

  for _ in starts { @spend(overs) }
  @states.extend(starts)
  List.filled_by(starts.size, index => u32(found.allowances.size + index))
}

// The allowances that have been found so far. Each one's id is its index, which is also that of its
// state. Two that can't differ within `overs` get the same id.
type Found { overs: Int, allowances: List<Allowance> = [], ids: Map<Allowance, Id> = Map() }

fn Found.state(edit self, bowled: Allowance?, missed: Allowance, takes_place: Bool) -> State {
  State { bowled: bowled.map(each => @id(each)), missed: @id(missed), takes_place }
}

fn Found.id(edit self, given: Allowance) -> Id {
  key = given.within(@overs)
  id = @ids.get_or_insert(key, u32(@allowances.size))
  if id == @allowances.size { @allowances.push(key) }
  id
}

// Each row is worked out from the one for an over fewer.
fn outlook_table(states: [State], overs: Int, is_kept: Bool) -> List<List<Outlook>> {
  var rows: List<List<Outlook>> = [List.filled(states.size, Outlook {})]
  for count in 0..overs {
    rows.push(states.map(state => state.outlook(rows[count], is_kept and count > 0)))
  }

  rows
}

// The better of missing the next over and bowling it, given the outlooks for the overs after it.
// A kept bowler `must_bowl_later` in every over but the last, so bowling it counts only if their
// outlook after it isn't 0.
fn State.outlook(self, later: [Outlook], must_bowl_later: Bool) -> Outlook {
  var best = later[@missed]
  next = @bowled else return best
  rest = later[next]
  least = Int(must_bowl_later)
  if rest.most >= least { best.most = max(best.most, rest.most + 1) }
  if rest.most_without_place >= least and not @takes_place {
    best.most_without_place = max(best.most_without_place, rest.most_without_place + 1)
  }

  best
}

// With no overs to come, all states are alike. With one more, two are alike if they lead to states
// that are, and both or neither would take a place.
fn alike_table(states: [State], overs: Int) -> List<List<Id>> {
  var rows: List<List<Id>> = [List.filled(states.size, u32(0))]
  var firsts = Map<State, Id>()
  for count in 0..overs {
    firsts.clear()
    later = rows[count]
    row = List.filled_by(
      states.size,
      id => firsts.get_or_insert(states[id].pattern(later), u32(id)),
    )
    rows.push(row)
  }

  rows
}

// This state, with those that it leads to replaced by the first that are like them.
fn State.pattern(self, alike: [Id]) -> State {
  next = @bowled else return State { bowled: none, missed: alike[@missed], takes_place: false }
  State { bowled: alike[next], missed: alike[@missed], takes_place: @takes_place }
}

// Returns none if this bowler may not have the next over.
fn Search.after(self, position: Position, index: Int) -> Position? {
  state = @states[position.bowlers[index]]
  places = Int(position.places) - Int(state.takes_place)
  if position.overs == 0 or places < 0 { return none }
  if position.overs == 1 and position.last is some(last) and index != last { return none }

  bowled = try state.bowled
  var bowlers = position.bowlers.map(id => @states[id].missed)
  bowlers[index] = bowled
  Position { bowlers, places: u16(places), overs: position.overs - 1, last: position.last }
}

// Whether the overs can be covered, starting with this bowler.
fn Search.is_safe(edit self, position: Position, index: Int) -> Bool {
  @after(position, index) is some(next) and @can_cover(next)
}

fn Search.can_cover(edit self, take given: Position) -> Bool {
  if given.overs == 0 { return true }

  @spend(given.bowlers.size)
  if not @can_finish(given) { return false }

  position = @simplified(given)
  if @falls_short(position) { return false }
  if @answers.get(position) is some(answer) { return answer }

  var answer = false
  for index, id in position.bowlers {
    // Bowlers who are alike are now side by side, and trying one is as good as trying the next.
    // That isn't so if the one was kept for last, since the next needn't hold an over back.
    is_repeat = index > 0 and position.bowlers[index - 1] == id and position.last != index - 1
    if not answer and not is_repeat { answer = @is_safe(position, index) }
  }

  @answers[position] = answer
  answer
}

// Whether a bowler who is kept for last could still have that over.
fn Search.can_finish(self, position: Position) -> Bool {
  last = position.last else return true
  kept = @kept_outlooks[position.overs][position.bowlers[last]]
  kept.most_without_place > 0 or (kept.most > 0 and position.places > 0)
}

// Positions that differ only in who is who, or in what can't matter any more, become the same.
// Those with the most to bowl come first, since a run is likeliest to be found by using them. A
// kept bowler comes first among those who are like them.
fn Search.simplified(self, take given: Position) -> Position {
  outlooks = @outlooks[given.overs]
  alike = @alike[given.overs]
  kept = given.last.map(index => alike[given.bowlers[index]])
  var position = given
  position.bowlers.retain(id => outlooks[id].most > 0)
  for edit id in position.bowlers { id = alike[id] }
  position.bowlers.sort_by(id => (-Int(outlooks[id].most), id))
  position.last = kept.map(id => u32(position.bowlers.find(id) else panic("they can finish")))
  position
}

// Whether, by some over, the bowlers couldn't have bowled enough even if they never clashed.
fn Search.falls_short(self, position: Position) -> Bool {
  shared_overs = Int(position.overs) - Int(position.last is not none)
  var overs = 1
  while overs < shared_overs {
    most = @most_overs(position, overs)
    if most < overs { return true }
    overs = most + 1  // With more overs to bowl in, they can bowl at least as many.
  }

  @most_overs(position, shared_overs) < shared_overs
}

// The most that the bowlers' own overs could add up to, in the next `overs`. Those all come before
// any that a bowler is kept for.
fn Search.most_overs(self, position: Position, overs: Int) -> Int {
  outlooks = @outlooks[overs]
  everyone = Supply {
    most: position.bowlers.sum(id => Int(outlooks[id].most)),
    most_without_place: position.bowlers.sum(id => Int(outlooks[id].most_without_place)),
  }

  last = position.last else return everyone.most_with(position.places)
  id = position.bowlers[last]
  most_before_last(everyone, outlooks[id], @kept_outlooks[position.overs][id], position.places)
}

// The same when one of them is kept for last. That bowler is limited both by their `own` outlook
// for these overs, and by their `kept` outlook for all that are left, less the one that they hold
// back.
fn most_before_last(everyone: Supply, own: Outlook, kept: Outlook, places: Int) -> Int {
  others = everyone.without(own)
  var most = 0

  // They may be able to get to the end without a place, and leave all of those to the others.
  if kept.most_without_place > 0 {
    most = min(own.most_without_place, kept.most_without_place - 1) + others.most_with(places)
  }

  // Or they may take one, which may be for the last over itself.
  if places > 0 {
    most = max(most, min(own.most, kept.most - 1) + others.most_with(places - 1))
  }

  most
}

// The outlooks of several bowlers, added up.
data Supply { most: Int, most_without_place: Int }

// A place adds one over at most, since nobody can use two.
fn Supply.most_with(self, places: Int) -> Int { min(@most, @most_without_place + places) }

fn Supply.without(self, bowler: Outlook) -> Supply {
  Supply {
    most: @most - bowler.most,
    most_without_place: @most_without_place - bowler.most_without_place,
  }
}
