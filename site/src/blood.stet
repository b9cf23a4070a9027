// Blood types, and the table of which may stand in for which.
import json { Json }

// `share` is roughly how many Canadians in a thousand have the type.
pub table BloodType | label: Str | has_a: Bool | has_b: Bool | is_positive: Bool | share: F64 {
  o_pos             | "O+"       | false       | false       | true              | 390.0
  o_neg             | "O−"       | false       | false       | false             | 70.0
  a_pos             | "A+"       | true        | false       | true              | 360.0
  a_neg             | "A−"       | true        | false       | false             | 60.0
  b_pos             | "B+"       | false       | true        | true              | 76.0
  b_neg             | "B−"       | false       | true        | false             | 14.0
  ab_pos            | "AB+"      | true        | true        | true              | 25.0
  ab_neg            | "AB−"      | true        | true        | false             | 5.0
}

// There's a cell for each pairing, in a row for each type of order.
pub type Substitutions { cells: [Bool; 64] }
pub Substitutions is Json

fn cell_of(unit: BloodType, order: BloodType) -> Int { Int(order) * 8 + Int(unit) }

// An order always accepts its own type, whatever the cell says.
pub fn Substitutions.allows(self, unit: BloodType, order: BloodType) -> Bool {
  claim if unit == order { result }

  unit == order or @cells[cell_of(unit, order)]
}

pub fn Substitutions.set(edit self, unit: BloodType, order: BloodType, is_allowed: Bool) {
  claim @allows(unit, order) == (is_allowed or unit == order)
  claim every u: BloodType {
    every o: BloodType {
      (u == unit and o == order) or @allows(u, o) == (old self).allows(u, o)
    }
  }

  if unit != order { @cells[cell_of(unit, order)] = is_allowed }
}

pub table Preset | label: Str {
  same_type      | "Same type only"
  plasma         | "Plasma-compatible"
  any_group      | "Any group, Rh kept"
  anything       | "Anything"
}

fn Preset.allows(self, unit: BloodType, order: BloodType) -> Bool {
  keeps_rh = order.is_positive or not unit.is_positive

  // Platelets come in the donor's plasma, which attacks any antigen that the donor lacks. So this
  // is the rule for red cells turned around, and it's AB that suits everyone.
  suits_plasma = (unit.has_a or not order.has_a) and (unit.has_b or not order.has_b)
  match self {
    :same_type => unit == order
    :plasma => keeps_rh and suits_plasma
    :any_group => keeps_rh
    :anything => true
  }
}

pub fn Preset.substitutions(self) -> Substitutions {
  var substitutions = Substitutions { cells: [false; 64] }
  for unit in BloodType.all {
    for order in BloodType.all { substitutions.set(unit, order, @allows(unit, order)) }
  }

  substitutions
}

pub fn Substitutions.is_ready_made(self) -> Bool {
  claim result == any preset: Preset { self == preset.substitutions() }

  Preset.all.any(preset => self == preset.substitutions())
}
