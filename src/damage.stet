// Keeps account of the damaged rows that are left out of a log.

pub type Damage { pub readonly count: Int = 0, pub readonly first_line: Int? = none }

pub fn Damage.new() -> Damage { Damage {} }

pub fn Damage.leave_out(edit self, line: Int) {
  @count += 1
  @first_line = @first_line else line
}
