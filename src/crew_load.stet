// How much of the crew's work the fleet needs in the long run, at its forecast writes.
import big { Integer }
import ./fleet { Crew, Fleet }
import ./forecast { Layout }

// The share of the crew's places that the nodes need, to the nearest percent. A half goes up.
pub fn percent(fleet: Fleet, layout: Layout) -> Int {
  // The drives needed at each visit are kept as an exact fraction, since a float can miss a half.
  var numerator = Integer.from_int(0), denominator = Integer.from_int(1)
  for id, lifespan in layout.lifespans(fleet) {
    // An idle node needs no drive, even if filling one would use it up.
    if layout.gauges[id].daily_writes == 0 { continue }
    visits = visits_per_drive(fleet.crew, lifespan else panic("a drive with writes wears out"))
    numerator = numerator.mul_int(visits).add(denominator)
    denominator = denominator.mul_int(visits)
  }

  places = denominator.mul_int(fleet.crew.drives_per_visit)
  numerator.mul_int(100).div_rounded(places, :half_up)?.to_int()
    else panic("the crew has a place, and no node needs more than one")
}

// The most visits ahead that still give a new drive its margin, and at least 1.
fn visits_per_drive(crew: Crew, lifespan: Int) -> Int {
  claim result >= 1
  claim result == 1 or result * crew.every_days + crew.margin_days <= lifespan
  claim (result + 1) * crew.every_days + crew.margin_days > lifespan

  max((lifespan - crew.margin_days) / crew.every_days, 1)
}
