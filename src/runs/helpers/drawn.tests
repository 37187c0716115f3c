// Inputs that drawn tests share. They have few values, so that runs often meet the same ones.

pub type Count = Int where 0 <= it <= 2
pub type TensOfSeconds = Int where 0 <= it <= 2
pub type TwentiesOfSeconds = Int where 0 <= it <= 2
pub type StopSecond = Int where 250 <= it <= 350  // around the busy robot's restart

// A run, and what the log has gained and lost by then.
pub data WindowRun { before: TwentiesOfSeconds, after: TwentiesOfSeconds, gains: Count, loss: Loss }

pub type Loss = nothing | start | record
