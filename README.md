# pathtiming

Finds the fastest timing of a robot arm's fixed joint path, for a planner written in C++. SPEC.md
describes it, and NOTES.md lists the rules that it keeps.
