// How far a drawing's mirrors have got. New ones go up one after another, in the order of its arcs.

// `standing` counts those that are up, with a fraction for the one that's on its way.
pub type Progress = going_up(standing: F64) | all_up

// How much of the mirror at `index` is up, from 0 to 1.
pub fn Progress.share_of(self, index: Int) -> F64 {
  match self {
    :going_up(standing) => (standing - F64(index)).clamp(0.0, 1.0)
    :all_up => 1.0
  }
}

expect [0, 1, 2].map(index => Progress.going_up(1.25).share_of(index)) == [1.0, 0.25, 0.0]
expect Progress.all_up.share_of(199) == 1.0
