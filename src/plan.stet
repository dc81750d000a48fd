// The rules that a cutting plan has to follow. The planners only propose sheets, and `approve`
// decides. No sheet can be listed or drawn without a Plan, and only `approve` makes one.
import ./plates { Plate }
import ./sheet { Piece, Sheet, Source }
import ./tank { Cutting, FineLength, Offcut, RectSize, Rules }

// The plates to cut, and what there is to cut them from.
pub data Job {
  plates: List<Plate>,
  thickness: FineLength,
  stock: List<RectSize>,
  rules: Rules,
  cutting: Cutting,
}

pub type Plan { pub readonly job: Job, pub readonly sheets: List<Sheet> }
  claim follows_rules(@job, @sheets)

spec fn follows_rules(job: Job, sheets: [Sheet]) -> Bool {
  (every sheet in sheets { can_be_had(job, sheet) and has_full_size_plates(job, sheet) })
    and (every plate in 0..job.plates.size { times_cut(sheets, plate) == 1 })
    and (every offcut in 0..job.cutting.offcuts.size { times_used(sheets, offcut) <= 1 })
    and new_steel(sheets) <= job.plates.sum(plate => plate.stock.width * plate.stock.length)
}

spec fn can_be_had(job: Job, sheet: Sheet) -> Bool {
  sheet.kerf == job.cutting.kerf and match sheet.source {
    :stock => job.stock.has(sheet.size)
    :offcut(at) => job.cutting.offcuts.get(at) is some(offcut)
      and offcut.width == sheet.size.width
      and offcut.length == sheet.size.length
      and not is_other_steel(job, offcut)
  }
}

spec fn is_other_steel(job: Job, offcut: Offcut) -> Bool {
  offcut.thickness is some(thickness) and thickness != job.thickness
}

spec fn has_full_size_plates(job: Job, sheet: Sheet) -> Bool {
  every piece in sheet.pieces {
    if piece.plate is some(at) {
      at < job.plates.size
        and piece.rect.right - piece.rect.left == job.plates[at].cut_length
        and piece.rect.top - piece.rect.bottom == job.plates[at].height
    }
  }
}

spec fn times_cut(sheets: [Sheet], plate: Int) -> Int {
  sheets.sum(sheet => times_among(sheet.pieces, plate))
}

spec fn times_among(pieces: [Piece], plate: Int) -> Int {
  pieces.count(piece => piece.plate is some(at) and at == plate)
}

spec fn times_used(sheets: [Sheet], offcut: Int) -> Int {
  sheets.count(sheet => sheet.source is :offcut(at) and at == offcut)
}

spec fn new_steel(sheets: [Sheet]) -> Int {
  sheets.sum(sheet => if sheet.source is :stock { sheet.size.width * sheet.size.length } else { 0 })
}

// Returns a plan if the sheets follow every rule.
pub fn approve(take job: Job, take sheets: List<Sheet>) -> Plan? {
  claim (result is not none) == follows_rules(old job, old sheets)
  claim if result is some(plan) { identical(plan.job, old job) and plan.sheets == old sheets }

  if not sheets.all(
    sheet => job.has_sheet(sheet) and sheet.pieces.all(piece => job.has_piece(piece))
  ) {
    return none
  }

  if cuts_per_plate(job, sheets).any(times => times != 1) { return none }
  if uses_per_offcut(job, sheets).any(times => times > 1) { return none }
  if new_area(sheets) > job.plates.sum(plate => plate.stock.area()) { return none }
  Plan { job, sheets }
}

fn Job.thickness_of(self, offcut: Offcut) -> FineLength { offcut.thickness else @thickness }

fn Job.can_use(self, offcut: Offcut) -> Bool { @thickness_of(offcut) == @thickness }

// Returns the offcuts that have the tank's thickness, in their order. The planners see no others.
pub fn Job.usable_offcuts(self) -> List<(Source, RectSize)> {
  var usable = List<(Source, RectSize)>()
  for at, offcut in @cutting.offcuts {
    if @can_use(offcut) { usable.push((:offcut(at), offcut.size())) }
  }

  usable
}

fn Job.has_sheet(self, sheet: Sheet) -> Bool {
  sheet.kerf == @cutting.kerf and match sheet.source {
    :stock => @stock.has(sheet.size)
    :offcut(at) =>
      @cutting.offcuts.get(at) is some(offcut) and offcut.size() == sheet.size and @can_use(offcut)
  }
}

fn Job.has_piece(self, piece: Piece) -> Bool {
  plate = @plates.get(piece.plate else return true) else return false
  piece.rect.size().length == plate.cut_length and piece.rect.size().width == plate.height
}

fn cuts_per_plate(job: Job, sheets: [Sheet]) -> List<Int> {
  claim result.size == job.plates.size
  claim every plate in 0..result.size { result[plate] == times_cut(sheets, plate) }

  var counts = List.filled(job.plates.size, 0)
  for done, sheet in sheets {
    for at, piece in sheet.pieces {
      invariant every plate in 0..counts.size {
        counts[plate] == times_cut(sheets[..done], plate) + times_among(sheet.pieces[..at], plate)
      }

      if piece.plate is some(plate) { counts[plate] += 1 }
    }
  }

  counts
}

fn uses_per_offcut(job: Job, sheets: [Sheet]) -> List<Int> {
  claim result.size == job.cutting.offcuts.size
  claim every offcut in 0..result.size { result[offcut] == times_used(sheets, offcut) }

  var counts = List.filled(job.cutting.offcuts.size, 0)
  for sheet in sheets {
    if sheet.source is :offcut(offcut) { counts[offcut] += 1 }
  }

  counts
}

pub fn new_area(sheets: [Sheet]) -> Int {
  sheets.sum(sheet => if sheet.source is :stock { sheet.size.area() } else { 0 })
}

pub fn offcut_area(sheets: [Sheet]) -> Int {
  sheets.sum(sheet => if sheet.source is :stock { 0 } else { sheet.size.area() })
}

pub fn sheet_label(at: Size) -> Text { "S{at + 1}" }

// What the list and a plate's drawing say of the sheet that the plate is cut from.
pub data LabeledSheet { label: Text, size: RectSize }

pub fn Plan.sheet_of_each_plate(self) -> List<LabeledSheet> {
  var places = List.filled(@job.plates.size, Size(0))
  for at, sheet in @sheets {
    for plate in sheet.plates() { places[plate] = at }
  }

  places.map(at => LabeledSheet { label: sheet_label(at), size: @sheets[at].size })
}

// Returns the rack after the job: the unused offcuts, and then the kept pieces.
pub fn Plan.leftovers(self) -> List<Offcut> {
  // The harm to prevent: a piece that the next tank takes for another thickness. Other steel comes
  // back just as it was listed, and all the rest is marked with this tank's thickness.
  claim result.filter(piece => piece.thickness != @job.thickness)
    == @job.cutting.offcuts.filter(offcut => is_other_steel(@job, offcut))

  used = Set.of(@sheets.map(sheet => sheet.source))
  var rack = List<Offcut>()
  for at, offcut in @job.cutting.offcuts {
    if not used.has(:offcut(at)) {
      rack.push(Offcut { ..offcut, thickness: @job.thickness_of(offcut) })
    }
  }

  kept = @sheets.flat_map(sheet => sheet.kept(@job.rules).map(rect => rect.size()))
  rack
    + kept.map(size => Offcut { width: size.width, length: size.length, thickness: @job.thickness })
}
