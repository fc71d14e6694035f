import ./roof { Spot }

pub fn spot(x: Int, y: Int) -> Spot { Spot.at(x, y) else panic("({x}, {y}) isn't on the roof") }
