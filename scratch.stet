// Lists that a batch works in are kept for the next one, so that a small batch allocates nothing.

// A list that grew past this is given up, so that one huge batch doesn't hold memory for good.
pub const max_kept = 4096

pub inline fn recycle<T: Owned>(edit list: List<T>) {
  if list.size > max_kept { list = [] } else { list.clear() }
}
