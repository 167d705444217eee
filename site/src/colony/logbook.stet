// Every journey that's under way, and those that ended last.
import ./journey { Journey, Outcome }
import ./snapshot { Snapshot }

const most_ended = 30

// `under_way` goes by number, and `ended` is in the order that they ended. Only `end` can
// change that.
pub type Logbook {
  pub under_way: Map<Int, Journey> = Map(),
  pub readonly ended: List<Frozen<Journey>> = [],
}
  claim @ended.size <= most_ended

pub fn Logbook.new() -> Logbook { Logbook {} }

pub fn Logbook.end(edit self, number: Int, outcome: Outcome, take last: Snapshot) {
  // The others stay just as they were, except that the one that ended first makes way for a 31st.
  spec dropped = if old @ended.size == 30 { 1 } else { 0 }
  claim identical(@ended[..@ended.size - 1], old @ended[dropped..])
  claim @ended.last()?.ending?.outcome == outcome
  claim every other, trip in old @under_way {
    other == number or identical(@under_way.get(other), some(trip))
  }

  var finished = @under_way.swap_remove(number) else panic("each load has a journey")
  finished.end(outcome, last)
  if @ended.size == most_ended { _ = @ended.remove(0) }
  @ended.push(Frozen.of(finished))
}

pub fn Logbook.find(self, number: Int) -> read Journey? {
  if @under_way.get(number) is some(found) { return found }
  (try @ended.first_where(other => other.number == number)).value
}

pub fn Logbook.newest_first(self) -> List<Int> {
  (@under_way.keys() + @ended.map(other => other.number)).sorted().reversed()
}
