// Something in a form that has to be put right before the log is even asked.
pub data Mistake { message: Text }
