// A logger for the tests, which writes generated pauses and replays, and damages their actions.
import sim
import ./command { header }
import ./log { Action }

// What an instructor does between two spells of flying, and which of its rows are damaged.
pub type InterruptionKind = pause | replay | replay_in_a_pause | pause_in_a_replay
pub type Back = Int where 0 <= it <= 12

pub data Interruption {
  kind: InterruptionKind,
  damages_pause: Bool,
  damages_resume: Bool,
  damages_replay: Bool,  // only after a damaged replay_end, so that it hides that loss
  damages_replay_end: Bool,
  rewind: Back,  // a replay goes back this many rows, and shows them all but the last `unshown`
  unshown: Back?,
}

pub type Interruptions = List<Interruption> where 1 <= it.size <= 4

pub data Line {
  text: Text,
  flown_at: Int? = none,                  // the time of a sample that was really flown
  follows_a_damaged_pause: Bool = false,  // of a sample in that pause, or in the flying after it
}

// Writes the log of a straight flight, at a row a second. Its clock may stand still in a hold.
data Logger {
  clock_runs: Bool,
  second: Int = 0,
  flown_seconds: Int = 0,
  has_damaged_an_end: Bool = false,  // of the latest replay
  follows_a_damaged_pause: Bool = false,
  lines: List<Line> = [Line { text: header.trim() }],
  recording: List<Text> = [],
}

fn Logger.sample(self) -> Text { "{@second},0,{F64(@flown_seconds) * 0.0003},500,65,0," }

fn Logger.fly(edit self) {
  for _ in 0..2 {
    @second += 1
    @flown_seconds += 1
    @lines.push(Line {
      text: @sample(),
      flown_at: @second * 1000,
      follows_a_damaged_pause: @follows_a_damaged_pause,
    })

    @recording.push(@sample())
  }
}

fn Logger.wait(edit self) {
  if @clock_runs { @second += 1 }
  @lines.push(Line { text: @sample(), follows_a_damaged_pause: @follows_a_damaged_pause })
}

fn Logger.act(edit self, action: Action, is_damaged: Bool = false, is_recorded: Bool = true) {
  text = "{@second},,,,,,{action.name}"
  @lines.push(Line { text: if is_damaged { "NaN,,,,,,{action.name}" } else { text } })
  if is_recorded { @recording.push(text) }
}

fn Logger.replay(edit self, hold: Interruption) {
  shown = @recording.last_items(hold.rewind)
  rows = copy shown[..max(shown.size - (hold.unshown else 0), 0)]
  pause_at = if hold.kind is :pause_in_a_replay { Sim.below(rows.size + 1) } else { -1 }
  @act(:replay, hold.damages_replay and @has_damaged_an_end, is_recorded: false)
  if @clock_runs { @second += 1 }
  for at in 0..=rows.size {
    if at == pause_at { @act(:pause, hold.damages_pause, is_recorded: false) }
    if rows.get(at) is some(text) { @lines.push(Line { text }) }
  }

  @act(:replay_end, hold.damages_replay_end, is_recorded: false)
  @has_damaged_an_end = hold.damages_replay_end
}

pub fn lines_with(interruptions: Interruptions, clock_runs: Bool) -> List<Line> {
  var logger = Logger { clock_runs }
  logger.fly()
  for hold in interruptions {
    logger.follows_a_damaged_pause = hold.damages_pause and hold.kind is not :replay
    if hold.kind is :pause | :replay_in_a_pause {
      logger.act(:pause, hold.damages_pause)
      if clock_runs { logger.second += 1 }
    }

    if hold.kind is not :pause { logger.replay(hold) }
    if hold.kind is not :replay {
      if Sim.below(2) == 0 { logger.wait() }
      logger.act(:resume, hold.damages_resume)
    }

    logger.fly()
  }

  logger.lines
}
