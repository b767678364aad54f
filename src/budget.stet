// The optimizer works in floats and only proposes how full each cell should be. This module has the
// last word, in whole numbers, so that no rounding can break the budget or thin a solid cell.

pub const full = 1_000_000

pub type Fill = Int where 0 <= it <= full

// The optimizer chooses the fill of free cells only.
pub type Role = free | solid | empty

// A grid of material. `budget` is in the units of Fill.
pub type Allocation {
  pub readonly roles: List<Role>,
  pub readonly budget: Size,
  pub readonly fills: List<Fill>,
}
  claim @fills.size == @roles.size
  claim @fills.sum() <= @budget
  claim every i in 0..@roles.size {
    if @roles[i] is :solid { @fills[i] == full }
  }
  claim every i in 0..@roles.size {
    if @roles[i] is :empty { @fills[i] == 0 }
  }

pub fn solid_fill(roles: [Role]) -> Int { full * roles.count(role => role is :solid) }

// Gives the free cells what they want. If that's over budget, it scales them all down alike.
pub fn allocate(roles: [Role], budget: Size, wanted: [Fill]) -> Allocation {
  require wanted.size == roles.size, solid_fill(roles) <= budget
  claim result.roles == roles and result.budget == budget
  claim if solid_fill(roles) + free_fills(roles, wanted).sum() <= budget {
    every i in 0..roles.size {
      if roles[i] is :free { result.fills[i] == wanted[i] }
    }
  }

  var fills = free_fills(roles, wanted)
  scale_to_fit(edit fills, budget - solid_fill(roles))
  for i, role in roles {
    if role is :solid { fills[i] = full }
  }

  Allocation { roles: copy roles, budget, fills }
}

fn free_fills(roles: [Role], wanted: [Fill]) -> List<Fill> {
  require wanted.size == roles.size

  List.filled_by(roles.size, i => if roles[i] is :free { wanted[i] } else { 0 })
}

fn scale_to_fit(edit fills: [Fill], room: Size) {
  claim fills.sum() <= room
  claim every i in 0..fills.size { fills[i] <= (old fills)[i] }
  claim if (old fills).sum() <= room { fills == old fills }

  asked = fills.sum()
  if asked <= room { return }
  for i in 0..fills.size {
    invariant fills[..i].sum() * asked <= (old fills)[..i].sum() * room

    fills[i] = Int(i128(fills[i]) * i128(room) / i128(asked))
  }
}

// Each cell's fill, from 0 to 1.
pub fn Allocation.densities(self) -> List<F64> { @fills.map(fill => F64(fill) / F64(full)) }

test "free cells share what the solid ones leave" {
  roles: List<Role> = [:solid, :free, :empty, :free]
  expect allocate(roles, full + 900, [0, 600, 5, 300]).fills == [full, 600, 0, 300]
  expect allocate(roles, full + 300, [0, 600, 5, 300]).fills == [full, 200, 0, 100]
  expect allocate(roles, full, [0, 600, 5, 300]).fills == [full, 0, 0, 0]
}
