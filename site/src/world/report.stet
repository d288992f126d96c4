// A map in words and figures, for the page to show.
import ../rules/farms { Farm }
import ../rules/grid { Peg, heading_count }
import ../rules/pieces { Kind, Piece, run_per_rise }
import ../rules/route { price_of }
import ./places { place_of }
import ./sheet { Sheet }

// `cell` is what the ledger shows: the price of the farm's road, or else why it has none.
pub data FarmReport { name: Text, peg: Peg, cell: Text, is_refused: Bool }

pub data Outlay { kind: Kind, meters: Int, crowns: Int }

pub data Report {
  town: Peg,
  budget: Int,
  spent: Int,
  outlays: List<Outlay>,
  farms: List<FarmReport>,
  news: Text,
  is_busy: Bool,
  is_blank: Bool,
}

// The row is about this farm, and gives the sum of its road's pieces, or what it's short of.
pub spec fn FarmReport.is_true_of(self, farm: Farm) -> Bool {
  @name == farm.name and @peg == farm.peg and match farm.answer {
    :waiting | :reopened => not @is_refused and @cell == "waiting"
    :served(road) => not @is_refused and @cell == road.price().with_commas()
    :short(_, missing) => @is_refused and @cell == "{missing.with_commas()} short"
    :cut_off => @is_refused and @cell == "no route"
  }
}

pub fn Report.of(map: Sheet) -> Report {
  spec paid_for = map.county.roads.pieces
  claim result.budget == map.county.budget and result.spent == price_of(paid_for)
  claim result.is_blank == map.is_blank()

  // Each piece is in the outlay for its kind, so the four add up to what was spent.
  claim result.outlays.map(part => part.kind) == [Kind.road, :bridge, :tunnel, :spiral]
  claim every part in result.outlays { part.is_true_of(paid_for) }
  claim result.outlays.sum(part => part.crowns) == result.spent
  claim result.farms.size == map.county.farms.size
    and every k, farm in map.county.farms { result.farms[k].is_true_of(farm) }

  shire = map.county
  proof outlays_add_up(paid_for)
  Report {
    town: shire.roads.town,
    budget: shire.budget,
    spent: shire.spent,
    outlays: Kind.all.map(kind => outlay(shire.roads.pieces, kind)),
    farms: shire.farms.map(farm => FarmReport {
      name: farm.name,
      peg: farm.peg,
      cell: cell_for(farm),
      is_refused: farm.is_refused(),
    }),
    news: news(map),
    is_busy: map.is_busy(),
    is_blank: map.is_blank(),
  }
}

spec fn spent_on(kind: Kind, built: [Piece]) -> Int {
  built.sum(piece => if piece.kind == kind { Int(piece.price) } else { 0 })
}

pub spec fn Outlay.is_true_of(self, built: [Piece]) -> Bool {
  @crowns == spent_on(@kind, built)
    and @meters == built.sum(piece => if piece.kind == @kind { piece.meters() } else { 0 })
}

proof fn outlays_add_up(built: [Piece]) {
  claim spent_on(:road, built)
      + spent_on(:bridge, built)
      + spent_on(:tunnel, built)
      + spent_on(:spiral, built)
    == price_of(built)

  if built.size > 0 { outlays_add_up(built[..built.size - 1]) }
}

fn outlay(built: [Piece], kind: Kind) -> Outlay {
  claim result.kind == kind and result.is_true_of(built)

  chosen = built.filter(piece => piece.kind == kind)
  Outlay {
    kind,
    meters: chosen.sum(piece => piece.meters()),
    crowns: chosen.sum(piece => Int(piece.price)),
  }
}

fn cell_for(farm: Farm) -> Text {
  match farm.answer {
    :waiting | :reopened => "waiting"
    :served(road) => road.price().with_commas()
    :short(_, missing) => "{missing.with_commas()} short"
    :cut_off => "no route"
  }
}

fn news(map: Sheet) -> Text {
  all = map.county.farms
  if not map.is_building() and map.county.next_farm() is some(k) {
    return "Surveying for {all[k].name}…"
  }

  k = map.last_answered
    else return "No road may be steeper than 1 in {run_per_rise}, so a high farm will need hairpins."
  name = all[k].name
  match all[k].answer {
    :served(road) if road.pieces.is_empty() => "{name} is already on the road, and costs nothing."
    :served(road) => "{name} gets {describe(road.pieces)}, for {in_crowns(road.price())}."
    :short(line, missing) => "The road to {name} would cost {in_crowns(line.price())}, which is {missing.with_commas()} more than is left."
    else => "{name} is cut off by water, and no road can reach it at any price."
  }
}

pub fn Report.meters(self) -> Int { @outlays.sum(part => part.meters) }

pub fn in_crowns(amount: Int) -> Text {
  if amount == 1 { "1 crown" } else { "{amount.with_commas()} crowns" }
}

pub fn as_distance(meters: Int) -> Text {
  if meters < 1000 { "{meters} m" } else { "{(F64(meters) / 1000.0).to_fixed(1)} km" }
}

pub fn listed(items: [Text]) -> Text {
  [.., _, last] = items else return items.join("")
  "{items[..items.size - 1].join(", ")} and {last}"
}

fn describe(road: [Piece]) -> Text {
  length = "{as_distance(road.sum(piece => piece.meters()))} of road"
  counts = [
    (hairpins(road), "hairpin"),
    (Int(road.count(piece => piece.kind == :bridge)), "bridge"),
    (Int(road.count(piece => piece.kind == :tunnel)), "tunnel"),
    (Int(road.count(piece => piece.kind == :spiral)), "spiral"),
  ]
  works = counts
    .filter(((count, _)) => count > 0)
    .map(((count, noun)) => count.with_noun(noun, "{noun}s"))
  if works.is_empty() { length } else { "{length} with {listed(works)}" }
}

// A hairpin turns through six headings or more, which is about 135 degrees, within four pieces.
fn hairpins(road: [Piece]) -> Int {
  turns =
    road.map(piece => (piece.to.heading - piece.from.heading + 8).floor_mod(heading_count) - 8)
  var count = 0, k = 0
  while k < turns.size {
    if turns[k..min(k + 4, turns.size)].sum().abs() >= 6 {
      (count, k) = (count + 1, k + 5)
    } else {
      k += 1
    }
  }

  count
}
