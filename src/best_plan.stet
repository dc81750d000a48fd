// Finds the best plan for a few plates, by trying every way to share them among the sheets.
import ./packings { Group, Packings }
import ./plan { Job }
import ./sheet { Sheet, Source }
import ./tank { RectSize }

// Each further plate would take three times as long.
pub const max_plates = 12

// A sheet, and a group of plates that it can give.
data Use { group: Group, source: Source, size: RectSize }

// Costs are compared field by field, in this order.
data Cost { new_area: Int = 0, offcut_area: Int = 0, sheets: Int = 0 }

Cost is Ordered

// A way to cut some of the plates.
data Partial { cost: Cost = Cost {}, uses: List<Use> = [] }

pub fn sheets_for(job: Job) -> List<Sheet> {
  require job.plates.size <= max_plates

  all_sizes = job.stock + job.usable_offcuts().map(((_, size)) => size)
  largest = RectSize {
    width: all_sizes.map(size => size.width).max() else panic("a tank has stock"),
    length: all_sizes.map(size => size.length).max() else panic("a tank has stock"),
  }

  packings = Packings(job.plates.map(plate => plate.size()), job.cutting.kerf, largest)
  everything = (1 << job.plates.size) - 1

  // This has the best way to cut each group, at first from stock alone.
  var best: List<Partial> = [Partial {}]
  from_stock = stock_uses(job, packings)
  for group in 1..=everything {
    best.push(best_with_one_of(best, from_stock, group) else panic("every plate fits the stock"))
  }

  // Larger groups are done first, so the ways that they build on don't have this offcut yet.
  for from_offcut in offcut_uses(job, packings) {
    for group in reverse 1..=everything {
      way = best_with_one_of(best, from_offcut, group) else continue
      if way.cost < best[group].cost { best[group] = way }
    }
  }

  best[everything].uses.map(use => cut_up(job, packings, use))
}

// Returns the smallest stock for each group that fits any.
fn stock_uses(job: Job, packings: Packings) -> List<Use> {
  smallest_first = job.stock.sorted_by(size => size.area())
  var uses = List<Use>()
  for group in 1..(1 << job.plates.size) {
    size = smallest_first.first_where(each => packings.fits(group, each)) else continue
    uses.push(Use { group, source: :stock, size })
  }

  uses
}

// Returns the uses of each offcut that has any. The other plates can take only one offcut each, so
// a group needs just one more than that, and those may as well be the smallest that it fits.
fn offcut_uses(job: Job, packings: Packings) -> List<List<Use>> {
  smallest_first = job.usable_offcuts().sorted_by(((_, size)) => size.area())
  var by_offcut = Map<Source, List<Use>>()
  for group in 1..(1 << job.plates.size) {
    var needed = job.plates.size - Int(u64(group).count_ones()) + 1
    for (source, size) in smallest_first {
      if not packings.fits(group, size) { continue }
      by_offcut.get_or_insert(source, []).push(Use { group, source, size })
      needed -= 1
      if needed == 0 { break }
    }
  }

  by_offcut.values()
}

// Returns the cheapest way to cut a group that adds one of these uses to the best way for the rest.
fn best_with_one_of(best: [Partial], uses: [Use], group: Group) -> Partial? {
  last = try uses
    .filter(use => (use.group & group) == use.group)
    .min_by(use => best[group - use.group].cost.plus(use))
  rest = best[group - last.group]
  Partial { cost: rest.cost.plus(last), uses: rest.uses + [last] }
}

fn Cost.plus(self, use: Use) -> Cost {
  match use.source {
    :stock => Cost { ..self, new_area: @new_area + use.size.area(), sheets: @sheets + 1 }
    :offcut(_) => Cost { ..self, offcut_area: @offcut_area + use.size.area(), sheets: @sheets + 1 }
  }
}

// Adding up the squares of the kept areas favors one large piece over two that are half its size.
fn cut_up(job: Job, packings: Packings, use: Use) -> Sheet {
  packings.blocks(use.group, use.size)
      .map(block => block.cut_from(use.source, use.size, job.cutting.kerf, job.rules))
      .max_by(
        sheet => sheet.kept(job.rules).sum(rect => i128(rect.size().area()) * rect.size().area())
      )
    else panic("the group fits its sheet")
}
