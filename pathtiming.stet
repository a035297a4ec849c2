// Finds the fastest timing of a robot arm's fixed joint path.
