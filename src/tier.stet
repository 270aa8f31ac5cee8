// Family tiers.

pub type Tier = employee | employee_spouse | employee_child | employee_children | family

pub fn tier_for(has_spouse: Bool, children: Size) -> Tier {
  // Nobody is priced with a spouse or children that they don't have, or without ones that they do.
  claim (result is :employee_spouse | :family) == has_spouse
  claim (result is :employee | :employee_spouse) == (children == 0)
  claim (result is :employee_child) == (not has_spouse and children == 1)

  match children {
    0 => if has_spouse { :employee_spouse } else { :employee }
    _ if has_spouse => :family
    1 => :employee_child
    else => :employee_children
  }
}

expect tier_for(true, each(1, 2)) == :family
expect tier_for(false, 2) == :employee_children
