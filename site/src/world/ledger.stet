// The ledger's rows, which set each farm beside itself in the other order.
import fields
import ./report { Report }

pub data Entry { number: Int, name: Text, ours: Text, theirs: Text }
pub Entry is fields.Fields

pub fn entries(ours: Report, theirs: Report?) -> List<Entry> {
  claim result.size == ours.farms.size and every k, farm in ours.farms {
    result[k].number == k + 1 and result[k].name == farm.name and result[k].ours == farm.cell
  }

  // A World has exactly one twin for each farm.
  claim if theirs is some(other) {
    every k, farm in ours.farms {
      if any twin in other.farms { twin.peg == farm.peg } {
        any twin in other.farms { twin.peg == farm.peg and result.get(k)?.theirs == twin.cell }
      }
    }
  }

  List.filled_by(ours.farms.size, k => {
    farm = ours.farms[k]
    twin = theirs?.farms.first_where(other => other.peg == farm.peg)
    Entry { number: k + 1, name: farm.name, ours: farm.cell, theirs: twin?.cell else "" }
  })
}
