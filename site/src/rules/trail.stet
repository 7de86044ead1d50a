// The ways that a flock has taken, and so where it stands.
import json { Json }
import ./country { Buyer, Place, Way, fair_town, home }
import ./weather { Weather, going_on }

// `to_go` is what's left of the last way, and is zero at a place.
pub type Trail { pub readonly ways: List<Way>, pub readonly to_go: Size }
  claim @to_go <= (@ways.last()?.length() else 0)
  // The trail starts at home and has no gaps, so the only way to the fair is to walk there.
  claim every index, way in @ways {
    way.from == if index == 0 { home } else { @ways[index - 1].to }
  }

pub Trail is Json

pub fn Trail.new() -> Trail { Trail { ways: [], to_go: 0 } }

// The flock is either at a place or on a way.
pub fn Trail.place(self) -> Place? {
  if @to_go == 0 { @next_stop() } else { none }
}

pub fn Trail.way(self) -> Way? {
  if @to_go > 0 { @ways.last() } else { none }
}

pub fn Trail.next_stop(self) -> Place { @ways.last()?.to else home }
pub fn Trail.is_at_fair(self) -> Bool { @place() == fair_town }
pub fn Trail.has_tar(self) -> Bool { @place()?.has_tar else false }
pub fn Trail.traveled(self) -> Int { @ways.sum(way => way.length()) - @to_go }
pub fn Trail.distance_to_fair(self) -> Int { @to_go + @next_stop().distance_to_fair() }
pub fn Trail.can_take(self, way: Way) -> Bool { @way() == way or @place() == way.from }

pub fn Trail.distance_to(self, goal: Place) -> Int? {
  @to_go + (try @next_stop().distance_to(goal))
}

pub fn Trail.buyer(self) -> Buyer {
  // Each place has its buyer, and between them there's only a cottager.
  claim result == if @to_go > 0 { Buyer.cottager } else { (@ways.last()?.to else home).buyer }
  claim (result == :fair) == @is_at_fair()
  claim result is not :inn(_)

  @place()?.buyer else :cottager
}

pub fn Trail.left_of(self, way: Way) -> Int {
  if @to_go > 0 { @to_go } else { way.length() }
}

pub fn Trail.advance(edit self, way: Way, quarters: Int) {
  require @can_take(way) and 0 < quarters <= @left_of(way)
  claim @traveled() == old @traveled() + quarters
  claim @to_go == old @left_of(way) - quarters and @ways.last() == way
  claim @ways == if old @to_go > 0 { old @ways } else { old @ways + [way] }

  to_go = @left_of(way) - quarters
  if @to_go == 0 { @ways.push(way) }
  @to_go = to_go
}

// Whether any route gets sound birds to the fair, in days that have this weather.
pub fn Trail.could_reach_fair(self, days: [Weather]) -> Bool {
  if @is_at_fair() { return true }

  weather = days.first() else return false
  Way.all.filter(way => @can_take(way)).any(way => {
    var next = copy self
    next.advance(way, min(going_on(way.surface, weather).pace, @left_of(way)))
    next.could_reach_fair(days[1..])
  })
}
