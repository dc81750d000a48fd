// Builds tanks, layouts and cutting jobs for the other tests.
import math { tau }
import random
import ./cost
import ./layout { Layout, Ring }
import ./plan { Job }
import ./plates { Plate }
import ./search
import ./tank {
  Cutting, Degrees, Distance, FineLength, Kerf, Length, Name, Offcut, Opening, RectSize, Rules,
  Tank,
}
import ./wall { Point, unroll }

pub fn pipe(take name: Name, angle: Degrees, height: Distance, diameter: FineLength) -> Opening {
  Opening { name, angle, height, shape: :round(diameter) }
}

// A tank that's 6,293 mm around, made from plates of 1,500 by 3,000, under the usual rules.
pub fn tank_with(take openings: List<Opening>, height: Length = 3000) -> Tank {
  Tank {
    inside_diameter: 2000,
    thickness: 3,
    height,
    stock: [RectSize { width: 1500, length: 3000 }],
    openings,
  }
}

// Rolls a point onto that tank's inside face, and measures from there to a spot on the pipe.
pub fn gap(flat: Point, side: F64, up: F64) -> F64 {
  (1000.0 * (tau * flat.x / 6293.0).sin() - side).hypot(flat.y - up)
}

pub fn layout_with(tank: Tank, take rings: List<Ring>) -> Layout {
  layout.approve(unroll(tank), rings) else panic("these rings follow the rules")
}

pub fn one_ring(tank: Tank, take seams: List<Int>) -> Layout {
  layout_with(tank, [Ring { bottom: 0, top: tank.height, seams }])
}

pub fn found_layout(tank: Tank) -> Layout {
  search.find_layout(unroll(tank)) else panic("this tank has a layout")
}

// Each pair is a width and a length.
pub fn sizes(pairs: [(Int, Int)]) -> List<RectSize> {
  pairs.map(((width, length)) => RectSize { width, length })
}

// A job that's 3 thick, and whose plates needn't make up a wall. Its rules just allow the smallest
// of them.
pub fn job_for(
  plates: [RectSize],
  stock: [RectSize],
  offcuts: [RectSize] = [],
  kerf: Kerf = 0,
) -> Job {
  Job {
    plates: List.filled_by(plates.size, at => {
      (length, height) = (plates[at].length, plates[at].width)
      own = cost.stock_for(stock, length, height) else panic("a plate fits the stock")
      Plate {
        ring: 1,
        number: at + 1,
        start: 0,
        bottom: 0,
        length,
        cut_length: length,
        height,
        stock: own,
        cutouts: [],
      }
    }),
    thickness: 3,
    stock: copy stock,
    rules: Rules {
      min_plate_length: plates.map(size => size.length).min() else panic("a job has plates"),
      min_ring_height: plates.map(size => size.width).min() else panic("a job has plates"),
    },
    cutting: Cutting {
      kerf,
      offcuts: offcuts.map(size => Offcut { width: size.width, length: size.length }),
    },
  }
}

// A job of small sizes, so that plates often fit exactly or only just miss, and areas often tie.
pub fn random_job(seed: Int, plate_count: Int) -> Job {
  var rng = random.new(u64(seed))
  stock = random_sizes(edit rng, 1 + rng.below(3), 9)
  kinds = List.filled_by(1 + rng.below(plate_count), _ => {
    sheet = stock[rng.below(stock.size)]
    RectSize { width: 1 + rng.below(sheet.width), length: 1 + rng.below(sheet.length) }
  })

  plates = List.filled_by(plate_count, _ => kinds[rng.below(kinds.size)])
  offcuts = random_sizes(edit rng, rng.below(plate_count), 3 + rng.below(8))
  var job = job_for(plates, stock, offcuts, kerf: rng.below(3))

  // Some are trimmed after they're cut, which mustn't matter to the plan.
  for edit plate in job.plates {
    plate.length -= rng.below(plate.length - job.rules.min_plate_length + 1)
  }

  job
}

// Puts offcuts of other thicknesses in among a job's own, and gives some of its own their
// thickness.
pub fn with_other_steel(take job: Job, seed: Int) -> Job {
  var rng = random.new(u64(seed))
  for edit offcut in job.cutting.offcuts {
    if rng.below(2) == 0 { offcut.thickness = job.thickness }
  }

  for size in random_sizes(edit rng, 1 + rng.below(6), 12) {
    thickness = if rng.below(2) == 0 { job.thickness - 0.01 } else { job.thickness + 1 }
    other = Offcut { width: size.width, length: size.length, thickness }
    job.cutting.offcuts.insert(rng.below(job.cutting.offcuts.size + 1), other)
  }

  job
}

fn random_sizes(edit rng: random.Rng, count: Int, most: Int) -> List<RectSize> {
  List.filled_by(count, _ => RectSize { width: 1 + rng.below(most), length: 1 + rng.below(most) })
}
