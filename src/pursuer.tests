// Numbers and signs for other modules' tests.
import ./kitchen { Coordinate }

pub fn pursuer_at(number: Integer, place: Tile, pace: Pace = :usual) -> Pursuer {
  Pursuer.of(number, place, pace) else panic("it isn't zero")
}

pub fn number_at(number: Int, x: Coordinate, y: Coordinate, pace: Pace = :usual) -> Pursuer {
  pursuer_at(Integer.from_int(number), Tile { x, y }, pace)
}

pub fn sign_at(sign: Sign, x: Coordinate, y: Coordinate) -> Token {
  Token { sign, home: Tile { x, y } }
}

// The same number, once it has picked up this sign where it stands.
pub fn with_sign(pursuer: Pursuer, sign: Sign) -> Pursuer {
  var carrier = copy pursuer, floor: List<Token> = [Token { sign, home: pursuer.middle }]
  carrier.pick_up(edit floor)
  carrier
}
