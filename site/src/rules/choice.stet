// Which of a car's stops is selected, and how that follows the stop as the plan changes.

// `stops` has the laps of the car's stops. If there's none at `place`, the last is the choice.
pub data Choice { stops: List<Int>, place: Size }

// It's none if the car makes no stop.
pub fn Choice.lap(self) -> Int? {
  claim if result is some(lap) { @stops.has(lap) } else { @stops.is_empty() }
  claim @place >= @stops.size or result == @stops[@place]

  @stops.get(min(@place, @stops.size - 1))
}

// The same choice, once the car's stops are these.
pub fn Choice.among(self, stops: [Int]) -> Choice {
  claim result.stops == stops

  // Whatever else comes or goes, it stays on its lap while there's a stop there. Otherwise it keeps
  // its place, which is the same stop if that has only moved, since stops never pass each other.
  claim if @lap() is some(lap) and stops.has(lap) {
    result.lap() == lap
  } else {
    result.place == @place
  }

  in_place = Choice { stops, place: @place }
  lap = @lap() else return in_place
  if in_place.lap() == lap { return in_place }
  Choice { stops, place: stops.find(lap) else @place }
}
