// The kinds of float that a scene can give.

pub type Finite = F64 where it.is_finite(), "must be a finite number"
pub type Positive = F64 where it > 0.0 and it.is_finite(), "must be above 0"
