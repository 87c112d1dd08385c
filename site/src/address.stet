// Keeps the drawing in the page's address, so that it outlasts a reload and can be sent to a
// friend.
import browser
import router
import widgets/toasts
import ./link
import ./sky
import ./studio

live code = if studio.is_opening { "" } else { link.encode(studio.current) }

// This follows arrivals, and not changes of address. Clear changes the address without bringing the
// swan back, and the swan's link can then be pasted without changing it.
task read {
  loop {
    open(router.fragment())
    await Window.wait_for(["popstate", "pageshow"])
  }
}

fn open(given: Str) {
  is_showing = if given.is_empty() { studio.is_opening } else { given == @code }
  if is_showing { return }
  if given.is_empty() {
    studio.reopen()
    sky.return_to_noon()
  } else if link.decode(given) is some(shared) {
    studio.open(shared)
    sky.return_to_noon()
  } else {
    toasts.show("That link is damaged, so its drawing can’t be shown.", kind: :warning)
    router.replace("#{@code}")
  }
}

task write {
  restart on @code

  if not studio.is_opening and router.fragment() != @code { router.replace("#{@code}") }
}

pub action copy_link() {
  skip if running

  if await write_link(@code) {
    toasts.show("Copied a link to this drawing.", kind: :success)
  } else {
    toasts.show("This browser wouldn’t copy it. The address bar has the same link.", kind: :warning)
  }
}

fn write_link(fragment: Str) -> Bool {
  // What's copied holds this drawing. After many quick changes, the address bar may not yet.
  claim before Clipboard.write(text) { text.ends_with("#" + fragment) }

  (page, _) = window.location.href.cut('#')
  await Clipboard.write(page + ("#" + fragment))
}
