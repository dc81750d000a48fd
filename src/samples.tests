// Builds tanks and walls for the other tests.
import ./tank { Degrees, Distance, FineLength, Length, Name, Opening, Stock, Tank }

pub fn pipe(take name: Name, angle: Degrees, height: Distance, diameter: FineLength) -> Opening {
  Opening { name, angle, height, shape: :round(diameter) }
}

// A tank that's 6,293 mm around, made from plates of 1,500 by 3,000, under the usual rules.
pub fn tank_with(take openings: List<Opening>, height: Length = 3000) -> Tank {
  Tank {
    inside_diameter: 2000,
    thickness: 3,
    height,
    stock: [Stock { width: 1500, length: 3000 }],
    openings,
  }
}
