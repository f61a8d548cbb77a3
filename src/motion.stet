// Gives the figure at any instant of a stage.
import ./figure { Point, Pose, Shape }
import ./plan { Stage }
import ./routine { Routine }

// The figure at one instant.
pub data Frame { time: F64, center: Point, angle: F64, rate: F64, pose: Pose }

pub fn frame_at(routine: Routine, stage: Stage, time: F64) -> Frame {
  (angle, rate) = angle_and_rate(routine, stage, time)
  pose = match stage.action {
    :hold(i) => routine.holds[i].pose
    :change(i) => routine.changes[i].pose_at(time - stage.start)
  }

  Frame { time, center: routine.center_at(time), angle, rate, pose }
}

pub fn angle_and_rate(routine: Routine, stage: Stage, time: F64) -> (F64, F64) {
  match stage.action {
    :hold(i) => (stage.angle + routine.holds[i].rate * (time - stage.start), routine.holds[i].rate)
    :change(i) => {
      sample = routine.changes[i].sample_at(time - stage.start)
      (stage.angle + sample.turn, sample.rate)
    }
  }
}

// Measures the figure's shape at an instant. A hold's was worked out once, and isn't copied.
pub fn measure_shape(routine: Routine, stage: Stage, time: F64, measure: fn(Shape) -> F64) -> F64 {
  match stage.action {
    :hold(i) => measure(routine.holds[i].shape)
    :change(i) => measure(routine.body.shape(routine.changes[i].pose_at(time - stage.start)))
  }
}
