// Follows the pauses that a replay shows, to tell when one of them is missing from it.
import ./log { Millis, Row }

type Showing = nothing_yet | flight | a_pause

pub type Recording {
  showing: Showing = :nothing_yet,  // how far the latest replay has got

  // Whether the latest pause was whole and outside any replay, and no resume has come since.
  has_a_pause: Bool = false,

  // The times of the resumes that ended such a pause. Any other may be recorded without its pause.
  resumes: Set<Millis> = Set(),
}

pub fn Recording.new() -> Recording { Recording {} }

// Whether a replay that shows this resume next should first have shown its pause.
pub fn Recording.lacks_pause_of(self, resume: Millis) -> Bool {
  @showing is :flight and @resumes.has(resume)
}

pub fn Recording.lose_pause(edit self) { @has_a_pause = false }

pub fn Recording.follow(edit self, row: Row, is_replaying: Bool) {
  match row.event {
    :action(:replay) => @showing = :nothing_yet
    :action(:pause) => (@showing, @has_a_pause) = (:a_pause, not is_replaying)
    :action(:resume) => {
      if @has_a_pause and not is_replaying { @resumes.add(row.time) }
      (@showing, @has_a_pause) = (:flight, false)
    }
    :action(_) => {}
    :sample(_) => if @showing is :nothing_yet { @showing = :flight }
  }
}
