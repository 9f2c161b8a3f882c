// A limit on a search's work. It counts steps and not time, so a question always gets one answer.

pub type Budget { steps: Int }
pub data Exhausted {}

pub fn Budget.new(steps: Int) -> Budget { Budget { steps } }

pub fn Budget.spend(edit self, steps: Int) {
  if steps > @steps { fail Exhausted {} }
  @steps -= steps
}
