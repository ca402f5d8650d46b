// Who is in the race. Everyone here is made up.
import json { Json }
import ./plan { Seat }

pub table Team | label: Str {
  kestrel      | "Kestrel"
  borealis     | "Borealis"
  vantage      | "Vantage"
  lumen        | "Lumen"
  marlin       | "Marlin"
}

pub const our_team = Team.kestrel

pub table Car | code: Str | driver: Str | team: Team | seat: Seat {
  okafor      | "OKA"     | "Okafor"    | :kestrel   | :first
  lindqvist   | "LIN"     | "Lindqvist" | :kestrel   | :second
  moreau      | "MOR"     | "Moreau"    | :borealis  | :first
  tanaka      | "TAN"     | "Tanaka"    | :borealis  | :second
  reyes       | "REY"     | "Reyes"     | :vantage   | :first
  novak       | "NOV"     | "Novak"     | :vantage   | :second
  bianchi     | "BIA"     | "Bianchi"   | :lumen     | :first
  haddad      | "HAD"     | "Haddad"    | :lumen     | :second
  walsh       | "WAL"     | "Walsh"     | :marlin    | :first
  duarte      | "DUA"     | "Duarte"    | :marlin    | :second
}

pub Car is Json

// No two cars share a seat, so each has a half of its team's plan to itself.
claim every one: Car {
  every other: Car {
    one == other or one.team != other.team or one.seat != other.seat
  }
}

pub fn Car.is_ours(self) -> Bool { @team == our_team }

pub fn Team.car(self, seat: Seat) -> Car {
  Car.all.first_where(car => car.team == self and car.seat == seat) else panic("a seat is empty")
}

pub fn Car.teammate(self) -> Car {
  claim never panics
  claim result.team == @team and result.seat == @seat.other()

  @team.car(@seat.other())
}

expect Car.all.all(car => car.teammate() != car and car.teammate().teammate() == car)
