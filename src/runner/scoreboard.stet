// Which test starts next, and whose result is reported next. A test is known by its index in
// the suite.
import ./results { TestResult }

pub type Slot = waiting | running | done(TestResult)

pub type Scoreboard {
  pub readonly slots: List<Slot>,
  pub readonly max_running: Size,
  pub readonly running: Size = 0,
  pub readonly started: Size = 0,
  pub readonly reported: Size = 0,
}
  claim @reported <= @started <= @slots.size
  claim every index, slot in @slots { (slot is :waiting) == (index >= @started) }
  claim @running == @slots.count(slot => slot is :running) and @running <= @max_running

  // A result is never replaced.
  claim every method {
    @slots.size == old @slots.size
      and every index, slot in old @slots { slot is not :done(_) or @slots[index] == slot }
  }

// The scoreboard of the run, which its jobs share.
pub locked port Board = Scoreboard { start_next, finish, can_report, report_next }

pub fn Scoreboard.new(test_count: Size, max_running: Size) -> Scoreboard {
  claim result.slots.size == test_count and result.started == 0

  Scoreboard { slots: List.filled(test_count, Slot.waiting), max_running }
}

pub fn Scoreboard.can_start(self) -> Bool { @started < @slots.size and @running < @max_running }

// Returns none if no test is waiting, and also if as many are running as there's room for.
pub fn Scoreboard.start_next(edit self) -> Size? {
  // Each test is started once, and none is kept waiting while there's room.
  claim if result is some(index) {
    index == old @started and @started == index + 1
  } else {
    @started == old @started and (@started == @slots.size or @running == @max_running)
  }

  if not @can_start() { return none }
  index = @started
  @slots[index] = :running
  @started += 1
  @running += 1
  index
}

pub fn Scoreboard.finish(edit self, index: Size, take outcome: TestResult) {
  require index < @slots.size and @slots[index] is :running

  claim @slots[index] == :done(old outcome)

  @slots[index] = :done(outcome)
  @running -= 1
}

pub fn Scoreboard.can_report(self) -> Bool { @slots.get(@reported) is some(:done(_)) }

// Results come out in the tests' order, whichever ends first, so that two runs can be compared.
pub fn Scoreboard.report_next(edit self) -> TestResult? {
  // Each result is reported once, and none is skipped.
  claim if result is some(outcome) {
    @slots[old @reported] == :done(outcome) and @reported == old @reported + 1
  } else {
    @reported == old @reported and (@reported == @slots.size or @slots[@reported] is not :done(_))
  }

  :done(outcome) = try @slots.get(@reported) else return none
  @reported += 1
  outcome
}
