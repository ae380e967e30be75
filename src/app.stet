// The state of the interface, and what the user can do to it. It knows nothing about the screen.

pub data App { typed: Text = "" }
