// Counts the damaged rows that are left out of a log, for the debrief.

pub type Damage { pub readonly count: Int = 0, pub readonly first_line: Int? = none }
  // The debrief has its line just if there's a row to count.
  claim @count >= 0 and (@count > 0) == (@first_line is not none)

pub fn Damage.new() -> Damage { Damage {} }

pub fn Damage.leave_out(edit self, line: Int) {
  @count += 1
  @first_line = @first_line else line
}
