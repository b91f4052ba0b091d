// Working with some sets has taken more than was allowed.
pub data TooCostly {}
