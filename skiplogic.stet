// Checks completed answers against a form's branching instructions.

pub module
