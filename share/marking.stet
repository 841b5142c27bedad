// The server says this of a change that the page has yet to hear of, and the page of any other.
pub const list_has_changed = "The teacher has just changed this list. Check it, and save again."
