// The ways that a run can fail. Each one holds the message for the user.
pub type Failure =
  | bad_setup(Text)  // Nothing was written to the new tracker.
  | stopped(Text)    // Another run can carry on.
