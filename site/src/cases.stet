// Opens cases, and keeps the saved ones in the browser.
import json
import storage
import widgets/toasts
import ./heading { Case }
import ./shelf { SavedCase, Shelf }
import ./study
import ./warnings { warn }

const key = "saved-cases"

// A slot that has failed to write keeps the change, and stops following other tabs. So the page
// writes with one slot and reads another. That has what's stored, or if that can't be read, the
// last cases that could.
live stored = storage.slot(key, Shelf(), on.outside_change: study.follow_saved_cases())
live writer = storage.slot(key, Shelf(), shows_notice: false)

// The cases that Undo brought back, and that the browser wouldn't keep.
var unwritten = Shelf()

pub live saved = @stored.value.joined(@unwritten).cases
pub live is_unreadable = @stored.is_unreadable

pub fn open(case: Case) {
  study.open(case)
  Window.focus("top")
  Window.scroll_to("top")
}

// Saves the dispute that's on the page. Returns false if the browser wouldn't keep it, in which
// case the student has been told so.
pub fn save(title: Str) -> Bool {
  if not shelve(SavedCase { title, dispute: study.current }) {
    warn("This browser wouldn’t keep “{title}”, so it isn’t saved.")
    return false
  }

  study.entitle(title)
  toasts.show("Saved under “Your cases”.")
  true
}

pub action delete(case: SavedCase) {
  overlap if running

  if not unshelve(case) {
    warn("This browser wouldn’t delete “{case.title}”.")
    return
  }

  study.follow_saved_cases()
  if await toasts.show_with_button("Deleted “{case.title}”.", "Undo") { undo_delete(case) }
}

fn undo_delete(case: SavedCase) {
  if not shelve(case) {
    @unwritten.add(case)
    warn(
      "This browser wouldn’t keep “{case.title}”. A reload will lose it, unless a save gets through first.",
      duration: 0s,
    )
  }

  study.follow_saved_cases()
}

// These two are the page's only ways to write to storage, as app.stet claims. Each returns false,
// and changes nothing, if the browser refuses.
fn shelve(case: SavedCase) -> Bool {
  claim never uses Shelf.remove

  var shelf = newest().joined(@unwritten)
  shelf.add(case)
  if not write(shelf) { return false }
  @unwritten = Shelf()
  true
}

fn unshelve(case: SavedCase) -> Bool {
  claim never uses Shelf.add

  var shelf = newest()
  if shelf.cases.has(case) {
    shelf.remove(case)
    if not write(shelf) { return false }
  }

  @unwritten.remove(case)

  // That may have made room for the unwritten cases.
  if write(shelf.joined(@unwritten)) { @unwritten = Shelf() }
  true
}

// This tab may not have heard of another's save yet.
fn newest() -> Shelf {
  @stored.read_again()
  @stored.value
}

fn write(shelf: Shelf) -> Bool {
  if is_stored(shelf) { return true }
  if @stored.is_unreadable { write_over_damage(shelf) } else { @writer.set(shelf) }
  is_stored(shelf)
}

// Whether a reload would find just these cases.
fn is_stored(shelf: Shelf) -> Bool { newest() == shelf and not @stored.is_unreadable }

// A slot won't write the value that it last read, even if that text has been damaged since. So this
// goes around it, and sets the damaged text aside under the keys that a slot would use.
fn write_over_damage(shelf: Shelf) {
  damaged = Storage.get(:local, key)
  var aside = "{key}.unread", copies = 1
  while Storage.get(:local, aside) is some(earlier) and earlier != damaged {
    copies += 1
    aside = "{key}.unread.{copies}"
  }

  if Storage.set(:local, aside, damaged) { _ = Storage.set(:local, key, json.encode(shelf)) }
}
