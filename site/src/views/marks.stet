// Small marks that stand for a car or a tire set wherever one is named.
import ../rules/field { Car }
import ../rules/tires { TireSet }

pub view CarMark(car: Car) {
  <b class="car-mark" data-team={car.team.name}>{car.driver}</b>
}

pub view SetMark(set: TireSet) {
  <span class="set-mark" data-compound={set.compound.name}>{set.label}</span>
}
