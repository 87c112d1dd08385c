// Keeps the drawing in the page's address, so that it outlasts a reload and can be sent to a
// friend.
import browser
import router
import widgets/toasts
import ./link
import ./sky
import ./studio

// What the floor shows, or an address asks for. A drawing's code is as link.stet writes it.
type Subject = opening_swan | drawing(code: Text)

// An empty floor's code is empty too, so its address reads back as the swan.
fn Subject.of(fragment: Str) -> Subject {
  if fragment.is_empty() { :opening_swan } else { :drawing(fragment) }
}

fn Subject.fragment(self) -> Str {
  match self {
    :opening_swan => ""
    :drawing(code) => code
  }
}

live showing: Subject = if studio.is_opening_swan {
  :opening_swan
} else {
  :drawing(link.encode(studio.current))
}

// This follows arrivals, and not changes of address. Clear changes the address without bringing the
// swan back, and the swan's link can then be pasted without changing it.
task read {
  loop {
    arrive_at(Subject.of(router.fragment()))
    await Window.wait_for(["popstate", "pageshow"])
  }
}

fn arrive_at(wanted: Subject) {
  if wanted == @showing { return }
  match wanted {
    :opening_swan => studio.show_opening_swan()
    :drawing(code) => studio.show_linked(link.decode(code) else return refuse_damaged_link())
  }

  sky.return_to_noon()
}

fn refuse_damaged_link() {
  toasts.show("That link is damaged, so its drawing can’t be shown.", kind: :warning)
  router.replace("#{@showing.fragment()}")
}

task write {
  restart on @showing

  if @showing is :drawing(code) and router.fragment() != code { router.replace("#{code}") }
}

pub action copy_link() {
  skip if running

  if await write_link(@showing.fragment()) {
    toasts.show("Copied a link to this drawing.", kind: :success)
  } else {
    toasts.show("This browser wouldn’t copy it. The address bar has the same link.", kind: :warning)
  }
}

fn write_link(fragment: Str) -> Bool {
  // What's copied holds this drawing. After many quick changes, the address bar may not yet.
  claim before Clipboard.write(text) { text.ends_with("#" + fragment) }

  (page, _) = window.location.href.cut('#')
  await Clipboard.write(page + ("#" + fragment))
}
