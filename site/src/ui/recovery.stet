// After a crash, the latest saves come back a moment after the page opens. A save that's made
// before then is built on older ones, and takes their place for good.

var has_waited = false

// Nothing announces that there was nothing to put back. But Storage does one thing at a time, and
// that comes first, so any file's answer will do. test/killed_browser.mjs checks that it still
// does.
task wait_for_storage {
  _ = await Storage.get_file("none")
  @has_waited = true
}

// Whether the saves are all back.
pub fn is_over() -> Bool { @has_waited }
