import test_tabs { BrowserTab, wait }
import ./helpers { start_night, text_of }

with test_tabs

// A browser that's killed comes back with what it last wrote to its disk in the area `:local`.
fn crash(tab: BrowserTab, on_disk: Str?) {
  tab.store(:local, "records", on_disk, is_heard: false)
  tab.reload()
}

test "a harvest outlasts a browser that's killed just after sunrise" {
  set_time_limit(4m)
  tab = start_night()
  wait(73s)
  crash(tab, none)
  expect text_of(tab, ".nights small") == "1,615"
}
