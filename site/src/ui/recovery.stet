// After a crash, the latest saves come back a moment after the page opens. A save that's made
// before then is built on older ones, and takes their place for good.

var has_waited = false

// No event says that there was nothing to put back. But Storage answers about a file only once it
// has put back what there is, so any file will do. test/killed_browser.mjs checks that.
task wait_for_storage {
  _ = await Storage.get_file("none")
  @has_waited = true
}

// Whether the saves are all back.
pub fn is_over() -> Bool { @has_waited }
