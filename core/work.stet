// Each way of following the routes measures its work, so that it can give up and let the other have
// a turn. A unit of work is one result for one node of a stored set, such as a step of a union,
// that had to be worked out and couldn't be looked up. Each is kept, so it costs memory as well as
// time.
//
// The scenarios have a credit, which they spend and earn. The histories have a fixed work limit.

// A way has run out of credit, or has passed its work limit.
pub data TooCostly {}
